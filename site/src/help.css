h2 { outline: none }
ul { --cell: 30px; display: grid; gap: 14px; margin: 16px 0; padding: 0; list-style: none }
li { display: grid; grid-template-columns: 60px 1fr; align-items: center; gap: 14px; margin: 0 }
p { margin: 0 }
b { display: block }
.help { width: 38rem }
