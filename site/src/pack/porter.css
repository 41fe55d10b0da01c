.porter {
  display: grid;
  grid-template-rows: 1fr auto;
  overflow: hidden;
  scroll-margin-bottom: 110px;
  border: var(--outline);
  border-radius: 18px;
  background: linear-gradient(to top, #d9cfbf 46px, #9ccf7a 46px 70px, #eef8f6 70px, #b5e0f2);
}
.advice { align-self: center; margin: 8px; text-align: center }
.advice b { display: block; font-size: 1.15rem }
.picture { position: relative; container-type: inline-size }
svg { display: block; width: 100% }
.leader { stroke-dasharray: 1 7; opacity: 0.45 }
.dangling { animation: dangle 1.2s ease-out }

.grab { position: absolute; width: 14%; translate: -50% }
.grab span { display: block; aspect-ratio: 1.08 }
.grab :global(button.pickable[aria-pressed=true]) { background: #ffe27a66 }

.hook { position: absolute; top: 1%; bottom: 14%; width: 16.2%; translate: -50%; pointer-events: none }
.strip {
  position: absolute;
  inset: 0;
  width: 100%;
  height: 100%;
  border: 2px solid #fff;
  border-radius: 12px;
  background: #ffe27a26;
  pointer-events: auto;
}
.strip:hover, .strip.aimed { border-color: var(--ink); background: #ffe27a77 }

.gauge {
  position: relative;
  display: grid;
  margin: 3px;
  padding: 3px 2px;
  border-radius: 9px;
  background: #fff;
  font-size: max(10px, 2.4cqw);
  line-height: 1.3;
  text-align: center;
  white-space: nowrap;
}
.gauge b { font-size: 1.15em }
.bar { height: 6px; margin: 2px 4px; overflow: hidden; border-radius: 3px; background: #e6ddcd }
.bar i { display: block; height: 100%; background: var(--leaf); transition: width 0.3s }
.over .gauge { background: #ffe0da; color: #a11d12 }
.over i { background: var(--tomato) }

@media (min-width: 1200px) {
  .gauge { font-size: max(11px, 2.4cqw) }
}

@keyframes dangle {
  0% { rotate: 16deg }
  30% { rotate: -9deg }
  60% { rotate: 4deg }
}
