svg {
  cursor: crosshair;
  touch-action: none;
}

rect {
  fill: #0003;
  stroke: var(--line);
}

.axis {
  stroke: var(--faded);
  stroke-dasharray: 14 6 2 6;
  opacity: 0.6;
}

ellipse,
polyline {
  fill: none;
  stroke: var(--brass);
  stroke-linecap: round;
  stroke-linejoin: round;
}

ellipse { stroke-opacity: 0.3 }

.mirror {
  stroke-width: 2;
  stroke-opacity: 0.45;
}

.ink {
  stroke: #ffe9c2;
  stroke-width: 5;
  filter: drop-shadow(0 0 7px var(--ember));
}

@media (prefers-reduced-motion: no-preference) {
  .example .ink {
    stroke-dasharray: 1 2;
    animation: write 5s linear 6;
  }

  .example ellipse { animation: kindle 5s 6 }
}

@keyframes write {
  0% { stroke-dashoffset: 1 }
  48%, 85% { stroke-dashoffset: 0; opacity: 1 }
  100% { opacity: 0 }
}

@keyframes kindle {
  4% { stroke-opacity: 1 }
  40% { stroke-opacity: 0.3 }
}
