svg {
  overflow: visible;
  cursor: crosshair;
  touch-action: none;
}

svg:focus:not(:focus-visible) { outline: none }
