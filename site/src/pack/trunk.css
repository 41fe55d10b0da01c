.trunk {
  --cell: 33px;
  position: relative;
  margin-bottom: 14px;
  padding: 12px 14px 8px;
  border: var(--outline);
  border-radius: 40px 40px 16px 16px;
  /* The tail lights and the paint. */
  background:
    radial-gradient(26px 8px at 50px calc(100% - 19px), #ff6b57 92%, transparent),
    radial-gradient(26px 8px at calc(100% - 50px) calc(100% - 19px), #ff6b57 92%, transparent),
    #3f9fa8;
}

.roomy { --cell: 42px }

/* The tires. */
.trunk::before, .trunk::after {
  content: "";
  position: absolute;
  top: 100%;
  width: 64px;
  height: 16px;
  border-radius: 0 0 10px 10px;
  background: var(--ink);
}
.trunk::before { left: 36px }
.trunk::after { right: 36px }

ul {
  display: flex;
  flex-wrap: wrap;
  place-content: center;
  align-items: end;
  gap: 8px;
  min-height: 210px;
  margin: 0;
  padding: 14px 6px 6px;
  border: var(--outline);
  border-radius: 28px 28px 8px 8px;
  background: #e4dfd6;
  box-shadow: inset 0 8px 0 #0000001a;
  list-style: none;
}

li { min-width: 46px; font-size: 11px; line-height: 13px; text-align: center }
.gone { visibility: hidden }
b, small { display: block; white-space: nowrap }
b { margin-top: 2px }
small { height: 13px; color: #8a3324; font-size: inherit }

.plate {
  display: block;
  height: 26px;
  min-height: 0;
  width: fit-content;
  margin: 6px auto 0;
  padding: 0 12px;
  border: 2px solid var(--ink);
  border-radius: 5px;
  background: #fff7d6;
  font: 700 13px/22px ui-monospace, monospace;
  letter-spacing: 0.1em;
}

button.plate { background: #ffcd6b; letter-spacing: 0 }

/* These signs are on the bumper, where they hide nothing that's in the trunk. */
.more {
  position: absolute;
  bottom: 8px;
  display: flex;
  align-items: center;
  gap: 3px;
  margin: 0;
  padding: 0 8px;
  border-radius: 13px;
  background: var(--ink);
  color: #fff;
  font-size: 14px;
  font-weight: 800;
  line-height: 26px;
  pointer-events: none;
}
.more.left { left: 8px; flex-direction: row-reverse }
.more.right { right: 8px }

/* In a short window the drawings shrink, and the words don't. */
@media (min-width: 1200px) {
  .trunk { --cell: clamp(27px, 4.2dvh, 33px); display: grid; flex: 1 0 auto; grid-template-rows: 1fr auto; padding: 8px 10px 6px }
  .roomy { --cell: clamp(31px, 5dvh, 42px) }
  ul { gap: 4px 7px; min-height: 0; padding: 10px 6px 4px }
}

@media (max-width: 600px) {
  .trunk { --cell: 26px; padding-inline: 6px }
  /* One row that scrolls sideways keeps the bags on the same screen. */
  ul { flex-wrap: nowrap; justify-content: start; height: 128px; min-height: 0; overflow-x: auto }
  li { flex: none }
  .gone { display: none }
}
