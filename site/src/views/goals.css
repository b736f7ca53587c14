section {
  display: grid;
  grid-template: 1.9rem auto auto / 1fr auto auto;
  align-items: center;
  gap: 0.15rem 0;
  padding: 0.3rem 0.55rem 0.4rem;
  border: 1px solid var(--line);
  border-radius: 8px;
}

section.met { border-color: var(--in-tune) }

h3 {
  margin: 0;
  font: 1rem var(--font-heading);
}

dl,
dl + p { grid-column: 1 / -1 }

dl,
dl div,
#verdict {
  display: flex;
  align-items: baseline;
  gap: 0.35rem;
  margin: 0;
}

dl div { flex: 1 }

dt,
dd {
  margin: 0;
  font-size: 0.85rem;
}

dt {
  color: var(--faded);
  font-weight: 400;
}

dd {
  font-weight: 700;
  font-variant-numeric: tabular-nums;
}

section p {
  color: var(--faded);
  font-size: 0.72rem;
  line-height: 1.35;
}

.refusal { font-size: 0.8rem }

#verdict {
  align-items: center;
  font-size: 0.85rem;
  font-weight: 700;
}

#verdict,
div.met dd { color: var(--in-tune) }
