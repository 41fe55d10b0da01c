@import "stet/look";

@palette { color: #d8432c; gray: warm }

:root {
  --ink: #3b2b2a;
  --soft-ink: #6d5a52;
  --paper: #fff6e4;
  --tomato: #d8432c;
  --leaf: #3f9d58;
  --outline: 2.5px solid var(--ink);
  --radius: 10px;
  --font-sans: ui-rounded, "SF Pro Rounded", Nunito, "Trebuchet MS", "Liberation Sans", sans-serif;
  --font-heading: var(--font-sans);
}

html, body { background: var(--paper) }
main.light { max-width: 1280px; margin: auto; padding: 0 20px; background: none; color: var(--ink) }

.masthead { display: flex; flex-wrap: wrap; align-items: center; gap: 8px 28px; padding: 12px 0 }
.extras { display: flex; margin-left: auto }
h1 { margin: 0; font-size: 1.8rem; font-weight: 900; letter-spacing: -0.03em }
h1 em {
  display: inline-block;
  padding: 0 8px;
  border-radius: 8px;
  background: var(--tomato);
  color: #fff;
  font-style: normal;
  rotate: -4deg;
}

[role=tablist] { gap: 6px; overflow: visible; border: 0; box-shadow: none }
[role=tab] {
  position: relative;
  justify-content: center;
  width: 40px;
  height: 40px;
  padding: 0;
  border: 2px solid var(--ink);
  border-radius: 50%;
  background: #fff;
  box-shadow: none;
  color: var(--ink);
  font-weight: 800;
}
[role=tab]:last-child { width: 62px; border-radius: 20px }
[role=tab][aria-selected=true] { background: var(--ink); color: #fff }
.star { position: absolute; top: -9px; right: -8px; color: #ffc400; font-size: 26px; line-height: 1; -webkit-text-stroke: 0.7px var(--ink) }
.star.hollow { isolation: isolate; color: var(--ink); -webkit-text-stroke: 0 }
.star.hollow::before { content: "★"; position: absolute; z-index: -1; color: #fff }
[role=tabpanel] { margin: 0; padding: 0 }

button.primary { min-height: 44px; border: var(--outline); box-shadow: 0 3px 0 var(--ink); font-weight: 800 }

.toasts { --toasts-inset: auto 1rem 6rem auto }

/* Every drawing is outlined in the same ink, unless a shape says otherwise. */
.ink { fill: none; stroke: var(--ink); stroke-width: 2; stroke-linecap: round; stroke-linejoin: round }

.grocery-icon { display: block; width: var(--cell); margin: auto; overflow: visible }
.grocery-icon.wide-2 { width: calc(2 * var(--cell)) }
.grocery-icon.wide-3 { width: calc(3 * var(--cell)) }

.bag-red { --cloth: #d8432c; --tint: #ffdcd2 }
.bag-blue { --cloth: #2f6fd0; --tint: #d5e6ff }
.bag-green { --cloth: #2c8a4b; --tint: #d6f2d5 }
.bag-yellow { --cloth: #d9a800; --tint: #fff5b8 }
.bag-purple { --cloth: #8247c9; --tint: #eadbff }
.bag-orange { --cloth: #f07c12; --tint: #ffe2bd }
.cloth { fill: var(--tint); stroke: var(--cloth); stroke-width: 5 }
.weave { stroke: var(--cloth); stroke-dasharray: 2 6; opacity: 0.35 }
.strap { stroke: var(--cloth); stroke-width: 7 }
.strap.thin { stroke-width: 4.5 }
.knot { fill: var(--cloth) }
.ring { fill: #fff04d; stroke: #fff04d; stroke-width: 5; animation: throb 0.6s infinite alternate }
@keyframes throb { to { stroke-width: 11 } }

button.pickable {
  display: block;
  width: 100%;
  min-height: 0;
  padding: 0;
  border-radius: 8px;
  background: none;
  font: inherit;
  text-align: center;
  cursor: grab;
  user-select: none;
}
/* Only what's in the button rises, so that it never moves out from under the pointer. */
button.pickable > * { transition: translate 0.1s }
button.pickable:hover > * { translate: 0 -2px }
button.pickable[aria-pressed=true] { background: #ffe27a; box-shadow: 0 0 0 2px var(--ink) }

@media (prefers-reduced-motion: reduce) {
  main * { animation: none !important; transition: none !important }
}

/* On a laptop or larger, the packing screen fits the window, and the driveway gets what's left of it. */
@media (min-width: 1200px) {
  main:has(.driveway) { display: grid; grid-template-rows: auto 1fr; min-height: min(100dvh, 800px) }
  [role=tabpanel]:has(.driveway) { display: flex; flex-direction: column; min-width: 0 }
  .masthead { padding-block: clamp(6px, 6dvh - 32px, 12px) }
}

@media (max-width: 600px) {
  main.light { padding: 0 10px }
  h1 { font-size: 1.4rem }
  .masthead { column-gap: 4px }
  [role=tablist] { order: 1; width: 100%; justify-content: space-between; gap: 0 }
}
