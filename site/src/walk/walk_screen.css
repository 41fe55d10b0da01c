.walk { display: grid; grid-template-columns: minmax(0, 1fr) 320px; align-items: start; gap: 20px; padding-bottom: 16px }
.stage {
  position: relative;
  height: clamp(400px, 100dvh - 140px, 640px);
  overflow: hidden;
  border: var(--outline);
  border-radius: 18px;
}
.controls { display: flex; align-items: center; gap: 10px; margin-top: 10px }
.controls input { flex: 1; min-width: 0 }

@media (max-width: 900px) {
  .walk { grid-template-columns: minmax(0, 1fr); gap: 12px }
  .stage { height: min(92vw, 520px) }
}
