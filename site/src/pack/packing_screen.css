.driveway { display: grid; grid-template-columns: minmax(0, 3fr) minmax(0, 2fr); gap: 20px }
.car { display: grid; grid-template-columns: minmax(0, 1fr); align-content: space-between; gap: 6px }

/* A drag does its own aiming, so nothing under it should react to the pointer. */
.dragging { cursor: grabbing }
.dragging :global(button) { pointer-events: none }

footer {
  position: sticky;
  bottom: 0;
  z-index: 2;
  display: flex;
  flex-wrap: wrap;
  align-items: center;
  justify-content: end;
  gap: 4px;
  margin-top: 6px;
  padding: 8px 0 12px;
  background: var(--paper);
}
.strip-text { flex: 1 1 300px; margin: 0; font-size: 15px; font-weight: 600 }
#go { margin-left: 8px; padding-inline: 36px; font-size: 1.3rem }
.complaint { color: #b3261e }

@media (min-width: 1200px) {
  /* The walker's picture is as tall as its width makes it, so a short window narrows it. */
  .driveway { flex: 1; grid-template-columns: minmax(0, 1fr) clamp(410px, 61dvh, 488px) }
  .car { display: flex; flex-direction: column }
  footer { padding-block: 4px 8px }
  .strip-text { line-height: 1.3 }
}

@media (max-width: 900px) {
  .driveway { grid-template-columns: minmax(0, 1fr) }
  .strip-text { font-size: 13px }
  #go { margin: 0; padding-inline: 18px }
  footer :global(.ghost) { padding-inline: 7px }
  footer { border-top: 1px solid #3b2b2a33 }
}

/* A second row of buttons would hide more of the bags. */
@media (max-width: 400px) {
  footer { column-gap: 2px }
  footer :global(.ghost) { padding-inline: 5px }
  .strip-text { flex-basis: 100% }
  #go { padding-inline: 14px }
}
