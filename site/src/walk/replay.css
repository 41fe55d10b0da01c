b { display: block; font-size: 12px; letter-spacing: 0.08em; text-transform: uppercase }

.caption {
  position: absolute;
  inset: auto 0 0;
  margin: 0;
  padding: 10px 20px 12px;
  background: #2a1e1dee;
  color: #fff;
  font-size: clamp(13px, 1.6vw, 19px);
  line-height: 1.35;
  text-align: center;
  text-wrap: balance;
}
.caption b { color: #ffd451 }

.trail { display: grid; gap: 16px; margin: 0; padding: 0; list-style: none }
li { position: relative; margin: 0 }
li + li::before {
  content: "";
  position: absolute;
  top: -13px;
  left: calc(50% - 9px);
  border: 9px solid transparent;
  border-top: 10px solid var(--ink);
}
button {
  display: block;
  width: 100%;
  padding: 9px 12px;
  border: 2px solid #d6cab4;
  border-radius: 12px;
  background: #fff;
  line-height: 1.35;
  text-align: start;
  white-space: normal;
}
button b { color: #a11d12 }
button[aria-current=true] { border-color: var(--ink); background: #ffe27a }
