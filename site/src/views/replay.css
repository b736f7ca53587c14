@media (prefers-reduced-motion: no-preference) {
  .scrubbing { animation: scrub 0.18s ease-in-out infinite }
}

@keyframes scrub {
  50% { translate: -5px 2px }
}
