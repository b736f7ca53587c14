line {
  stroke: var(--lowers);
  stroke-width: 6;
  stroke-linecap: round;
}

.raises { stroke: var(--raises) }

.best {
  stroke-width: 9;
  filter: drop-shadow(0 0 5px #fff);
}

.too-thin {
  fill: none;
  stroke: var(--faded);
  stroke-width: 1.5;
}

text { fill: var(--chalk) }
