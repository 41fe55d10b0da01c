.shelf { display: flex; justify-content: center; gap: 4px 10px }
.open-bag { position: relative; flex: 0 1 190px; min-width: 0 }
svg { display: block; width: 100%; overflow: visible }
p { margin: 4px 0 0; font-size: 13px; line-height: 1.25; text-align: center }
small { display: block; color: var(--soft-ink); font-size: 12px }
text { fill: var(--ink); stroke: none; font-size: 15px; font-weight: 700; text-anchor: middle }

/* A laptop has no height to spare, so this is a tag on the handle. */
.tie {
  position: absolute;
  top: 0;
  right: 0;
  width: 40px;
  height: 26px;
  min-height: 0;
  padding: 0;
  border: 2px solid var(--cloth);
  border-radius: 8px;
  background: #fff;
  font-size: 12px;
  font-weight: 700;
}
/* While a thing is held, the columns reach up over the handle, and mustn't take this button's clicks. */
.tie:enabled { z-index: 1 }
.tied { position: absolute; top: 0; pointer-events: none }

.sack { position: relative; container-type: inline-size }

/* This covers the three by three cells of a drawing that's 140 wide and 126 high. */
.inside { --cell: calc(100cqw * 40 / 140); position: absolute; inset: 0 calc(100% / 14) calc(100% / 21); display: flex }

.stowed, .preview { position: absolute }
.stowed { animation: drop-in 0.2s ease-in; transition: left 0.15s, bottom 0.2s ease-in }
.preview { opacity: 0.5 }
.hurt { border-radius: 8px; background: #ff4b3ecc; box-shadow: 0 0 6px 1px #ff4b3e }

.column { position: relative; flex: 1; min-width: 0; height: 100%; padding: 0; border-radius: 6px; background: none }
.column:hover { background: #ffffff40 }
/* A column reaches up over the handle, so that a click just above the bag still packs. */
.column::after { content: ""; position: absolute; inset: -36% 0 100% }
.column.full { cursor: not-allowed }
.column:not(.full)::before {
  content: "";
  position: absolute;
  top: -14px;
  left: calc(50% - 7px);
  border: 7px solid transparent;
  border-top: 9px solid var(--ink);
}

@keyframes drop-in { from { translate: 0 -36px } }

/* A bag is 140 wide to 170 high with its handle, and has 36 pixels of words below. */
@media (min-width: 1200px) {
  .shelf { flex: 1 0 170px; align-items: center; container-type: size }
  .open-bag { flex-basis: min(190px, (100cqh - 36px) * 140 / 170) }
}

/* Here six bags in a row are so narrow that the tag would hide the handle. */
@media (600px < width < 1200px) {
  .open-bag { padding-bottom: 30px }
  .tie { inset: auto calc(50% - 20px) 0 auto }
}

@media (max-width: 600px) {
  .shelf { flex-wrap: wrap }
  .open-bag { flex-basis: 31% }
}
