<!doctype html>
<html lang="en">
<head>
  <meta charset="utf-8">
  <meta name="viewport" content="width=device-width, initial-scale=1">
  <title>All in One Trip</title>
  <meta name="description" content="Pack the groceries, hang every bag on yourself and walk to the kitchen. No going back.">
  <link rel="icon" href="/peach.svg">
  %SCRIPTS%
  %STYLES%
</head>
<body></body>
</html>
