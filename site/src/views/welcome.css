h2 { font-size: 1.75rem }

ol {
  margin: 0 0 1rem;
  padding-left: 1.3rem;
  font-size: 1rem;
  line-height: 1.8;
}

b,
li::marker { color: var(--brass) }

.patterns {
  display: grid;
  grid-template-columns: repeat(4, minmax(0, 1fr));
  gap: 0.5rem;
}

button {
  flex-direction: column;
  height: auto;
  padding: 0.7rem 0.2rem;
  border: 1px solid var(--line);
  background: #0003;
  font-size: 0.82rem;
}

svg {
  width: 3.6rem;
  height: 3.4rem;
}

polygon {
  fill: #eeb86222;
  stroke: var(--brass);
  stroke-width: 12;
  stroke-linejoin: round;
  transition: fill 0.2s;
}

button:hover polygon { fill: var(--brass) }
