.receipt {
  --cell: 17px;
  padding: 14px 18px 22px;
  background: #fff;
  font-family: ui-monospace, "Liberation Mono", monospace;
  /* The edge is torn, as if from a till. */
  mask: conic-gradient(from -45deg at bottom, #0000, #000 1deg 89deg, #0000 90deg) 50% / 14px 100%;
  box-shadow: inset 0 0 0 1px #e8dcc3, inset 0 -30px 30px -20px #e8dcc3;
}
h2, h3 { margin: 0; font: inherit; font-weight: 700; text-transform: uppercase }
h2 { padding-bottom: 10px; text-align: center; letter-spacing: 0.08em }
h3 { display: flex; justify-content: space-between; font-size: 16px }
.line { padding: 8px 0; border-top: 2px dashed #d6cab4 }
.things { display: flex; flex-wrap: wrap; align-items: end; gap: 3px }

.stamp {
  margin: 10px 0 0;
  padding: 6px 8px;
  border: 3px solid;
  border-radius: 8px;
  color: #b3261e;
  font-weight: 700;
  text-align: center;
  text-transform: uppercase;
  text-wrap: balance;
  rotate: -3deg;
  animation: stamp 0.25s ease-in;
}
.stamp.perfect { color: #22753d }

@keyframes stamp { from { scale: 2; opacity: 0 } }
