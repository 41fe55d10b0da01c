.dragged {
  --cell: 44px;
  position: fixed;
  z-index: 5;
  width: max-content;
  translate: -50% -50%;
  rotate: 5deg;
  filter: drop-shadow(0 6px 4px #0004);
  pointer-events: none;
}
