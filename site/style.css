@import "stet/look";

@palette { color: #d8432c; gray: warm }

:root {
  --ink: #3b2b2a;
  --soft-ink: #6d5a52;
  --paper: #fff6e4;
  --tomato: #d8432c;
  --leaf: #3f9d58;
  --outline: 2.5px solid var(--ink);
  --radius: 10px;
  --font-sans: ui-rounded, "SF Pro Rounded", Nunito, "Trebuchet MS", "Liberation Sans", sans-serif;
  --font-heading: var(--font-sans);
}

html, body { background: var(--paper) }
main.light { max-width: 1280px; margin: auto; padding: 0 20px; background: none; color: var(--ink) }

.masthead { display: flex; flex-wrap: wrap; align-items: center; gap: 8px 28px; padding: 12px 0 }
h1 { margin: 0; font-size: 1.8rem; font-weight: 900; letter-spacing: -0.03em }
h1 em {
  display: inline-block;
  padding: 0 8px;
  border-radius: 8px;
  background: var(--tomato);
  color: #fff;
  font-style: normal;
  rotate: -4deg;
}

[role=tablist] { gap: 6px; overflow: visible; border: 0; box-shadow: none }
[role=tab] {
  position: relative;
  justify-content: center;
  width: 40px;
  height: 40px;
  padding: 0;
  border: 2px solid var(--ink);
  border-radius: 50%;
  background: #fff;
  box-shadow: none;
  color: var(--ink);
  font-weight: 800;
}
[role=tab][aria-selected=true] { background: var(--ink); color: #fff }
[role=tabpanel] { margin: 0; padding: 0 }

/* Every drawing is outlined in the same ink, unless a shape says otherwise. */
.ink { fill: none; stroke: var(--ink); stroke-width: 2; stroke-linecap: round; stroke-linejoin: round }

.grocery-icon { display: block; width: var(--cell); margin: auto; overflow: visible }
.grocery-icon.wide-2 { width: calc(2 * var(--cell)) }
.grocery-icon.wide-3 { width: calc(3 * var(--cell)) }

@media (max-width: 600px) {
  main.light { padding: 0 10px }
  h1 { font-size: 1.5rem }
}
