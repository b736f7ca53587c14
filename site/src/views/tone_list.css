ol {
  display: grid;
  gap: 2px;
  margin: 0;
  padding: 0;
  list-style: none;
}

li { margin: 0 }

.legend,
.tone {
  display: grid;
  grid-template-columns: 4.8rem 4.1rem 2.2rem minmax(0, 1fr) 2rem 3.9rem;
  align-items: center;
  gap: 0.35rem;
  width: 100%;
  padding: 0 0.55rem;
  font-size: 0.8rem;
  font-variant-numeric: tabular-nums;
  white-space: nowrap;
}

.legend {
  margin-bottom: 0.25rem;
  color: var(--faded);
  font-size: 0.72rem;
}

.nearest {
  grid-column: span 3;
  text-align: center;
}

.tone {
  --needle: var(--faded);
  height: 1.95rem;
  border-radius: 6px;
  background: #ffffff09;
}

.tone:hover { background: #ffffff18 }

.tone[aria-pressed="true"] {
  background: #eeb86224;
  box-shadow: inset 0 0 0 1px var(--brass);
}

.in-tune { --needle: var(--in-tune) }

.name { font: 1rem var(--font-heading) }

.hertz,
.cents,
.note,
.level,
.forecast,
.last { text-align: right }

.hertz { color: var(--faded) }
.note { font-weight: 700 }

.cents,
.in-tune .note { color: var(--needle) }

.gauge {
  position: relative;
  height: 0.8rem;
  margin-left: 0.3rem;
  background:
    linear-gradient(#8fe3a244 0 0) center / 10% 100% no-repeat,
    linear-gradient(#fff3 0 0) center / 100% 1px no-repeat;
}

.gauge i {
  position: absolute;
  top: 50%;
  width: 7px;
  height: 7px;
  border-radius: 50%;
  background: var(--needle);
  translate: -50% -50%;
}

.level {
  position: relative;
  margin-left: 0.4rem;
  padding-bottom: 4px;
  font-size: 0.72rem;
}

.level i {
  position: absolute;
  right: 0;
  bottom: 0;
  height: 4px;
  border-radius: 2px;
  background: var(--brass);
  animation: flash 1.5s ease-out;
}

.silent {
  color: var(--still);
  font-weight: 700;
}

/* In a short window, this leaves room for the row of bells. */
@media (min-width: 56.01rem) and (max-height: 54rem) {
  .tone { height: 1.55rem }
}

@keyframes flash {
  from {
    background: #fff;
    box-shadow: 0 0 10px 2px var(--brass);
  }
}
