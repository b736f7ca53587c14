svg {
  overflow: visible;
  cursor: crosshair;
  touch-action: none;
}
