.scene {
  position: absolute;
  inset: 0;
  width: 100%;
  height: 100%;
  background: linear-gradient(var(--high, #9fd6f0), var(--low, #eef8f6) 75%);
}
.scene :global(.cloud) { fill: var(--cloud, #fff) }
.scene :global(.far-hill) { fill: var(--far, #c5e3d2) }
.scene :global(.near-hill) { fill: var(--near, #b0d9a4) }
.scene :global(.leaves) { fill: var(--leaves, #74b56e) }

/* Each errand has its own time of day. */
.sky-peach_season { --high: #ffcfae; --low: #fff5d6; --far: #ecdcae; --near: #cfdc9b }
.sky-birthday { --high: #c9c4f5; --low: #ffeaf2; --far: #d5d8ee; --leaves: #f2a9c4 }
.sky-walk_up { --high: #7cc3ea; --far: #b8d3e6; --leaves: #e8a544 }
.sky-far_parking { --high: #ee9286; --low: #ffe3a1; --far: #dba98f; --near: #b4ab7c; --cloud: #ffe0cc }
.sky-big_shop { --high: #343f7d; --low: #b08cb5; --far: #6d6c9f; --near: #55708a; --cloud: #7777ad; --leaves: #3f7a68 }

.lens { transition: transform 0.8s ease-in-out }
.bystander { opacity: 0.3 }

.noise { fill: #fff; stroke-width: 6; paint-order: stroke; font-size: 22px; font-weight: 900; text-anchor: middle }
.noise.crash { fill: #ffd451; font-size: 44px }
.noise.squish { fill: #ffab7e; font-size: 32px }

.confetti { stroke: none; transform-box: fill-box; transform-origin: center; animation: flutter 2.4s linear 2 }
@keyframes flutter { to { transform: translate(40px, 960px) rotate(900deg) } }
