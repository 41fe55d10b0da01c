.walk {
  /* The tallest stage that leaves its controls in the window. */
  --room: calc(100dvh - 70px);
  display: grid;
  grid-template-columns: minmax(0, 1fr) 320px;
  align-items: start;
  gap: 20px;
  padding-bottom: 16px;
}
.stage {
  position: relative;
  height: clamp(400px, 100dvh - 140px, 640px);
  overflow: hidden;
  border: var(--outline);
  border-radius: 18px;
}
.rewinding::after {
  content: "";
  position: absolute;
  inset: 0;
  background: repeating-linear-gradient(#fff3 0 3px, #3b2b2a22 3px 7px);
}
.controls { display: flex; align-items: center; gap: 10px; margin-top: 10px }
.controls input { flex: 1; min-width: 0 }

aside, .choices { display: grid; gap: 12px }
.choices button { min-height: 44px; border: var(--outline); font-size: 1rem; font-weight: 800 }
.choices button:not(.primary) { background: #fff }

.grip {
  position: absolute;
  top: 10px;
  width: min(180px, 46%);
  margin: 0;
  padding: 5px 9px;
  border-radius: 10px;
  background: #fffffff0;
  font-size: min(12px, 2.9vw);
  font-variant-numeric: tabular-nums;
  white-space: nowrap;
}
.grip.left { left: 10px }
.grip.right { right: 10px }
.bar { position: relative; display: block; height: 10px; border-radius: 5px; background: #e6ddcd }
.bar i { position: absolute; inset: 0 auto 0 0; border-radius: 5px; background: #7cc35a; transition: width 0.3s }
.bar .pull { inset-block: 2px; background: var(--tomato) }

@media (max-width: 900px) {
  .walk { grid-template-columns: minmax(0, 1fr); gap: 12px }
  .stage { height: min(92vw, 520px, var(--room)) }
  .choices { order: -1; grid-auto-flow: column }
}

/* On a phone on its side, the stage fills the height, and the words beside it scroll by themselves. */
@media (max-height: 500px) and (min-width: 560px) and (min-aspect-ratio: 3/2) {
  /* A wider stage would cut off the walker's head and feet. */
  .walk { grid-template-columns: minmax(0, calc(1.7 * var(--room))) minmax(208px, 1fr); gap: 8px; padding-bottom: 8px }
  .theater { scroll-margin: 8px }
  .stage { height: var(--room) }
  .grip { width: min(156px, 46%); font-size: 11px }

  /* The padding leaves room for a focus ring. */
  aside { max-height: calc(100dvh - 16px); padding: 4px; overflow: hidden auto }
  .choices { order: -1; grid-auto-flow: row }
}
