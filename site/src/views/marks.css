.hanger { fill: #9a6a2b }

.hanger circle {
  fill: none;
  stroke: #9a6a2b;
  stroke-width: 7;
}

.glint {
  fill: none;
  stroke: #f2d07e;
  stroke-width: 2.5;
  stroke-linecap: round;
}

.rope,
.twist {
  stroke: #75603f;
  stroke-width: 7;
}

.twist {
  stroke: #3b2f1f;
  stroke-dasharray: 2 6;
}

.halo {
  fill: var(--still);
  fill-opacity: 0.22;
}

.still {
  fill: var(--still);
  text-anchor: end;
}

.still path {
  fill: none;
  stroke: var(--still);
  stroke-width: 2.5;
  stroke-dasharray: 6 5;
}

.aim {
  fill: none;
  stroke: #fff9;
  stroke-width: 1.5;
}

.mallet {
  fill: #f6ecd9;
  filter: drop-shadow(2px 4px 3px #000a);
}

.mallet line {
  stroke: #a9774a;
  stroke-width: 6;
  stroke-linecap: round;
}

.brush {
  fill: #c9ced4;
  stroke-linecap: round;
  filter: drop-shadow(0 0 3px #000);
}

.handle {
  stroke: #a9774a;
  stroke-width: 9;
}

.bristle {
  stroke: #fff;
  stroke-width: 1.8;
}

.refused { fill: #ff5b45 }
.refused .bristle { stroke: #ff5b45 }

.shock {
  fill: none;
  stroke: #fff;
  opacity: 0;
}

@media (prefers-reduced-motion: no-preference) {
  .swung { animation: rebound 0.3s ease-out }
  .swung .shock { animation: spread 0.5s ease-out }
  .scrubbing { animation: scrub 0.18s ease-in-out infinite }
}

@keyframes rebound {
  35% { translate: -9px -7px }
}

@keyframes spread {
  from { opacity: 0.9 }
  to { scale: 4.5 }
}

@keyframes scrub {
  50% { translate: -5px 2px }
}
