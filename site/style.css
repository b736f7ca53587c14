@import "stet/look";

@palette { color: #e0a04a; gray: warm }

:root {
  --font-heading: "Iowan Old Style", "Palatino Linotype", Palatino, Georgia, "Liberation Serif", serif;
  --soot: #14100d;
  --line: #3a2f25;
  --chalk: #f4e9d6;
  --faded: #b5a590;
  --brass: #eeb862;
  --ember: #ff8646;
  --still: #d9c8ff;
  --lowers: #5cdcf0;
  --raises: #ff7a9c;
  --in-tune: #8fe3a2;
}

body {
  background: var(--soot);
  color: var(--chalk);
}

.foundry {
  display: grid;
  grid-template: auto 1fr auto / minmax(0, 1fr);
  min-height: 100dvh;
  background:
    radial-gradient(55% 60% at 36% 42%, #33261b, transparent),
    radial-gradient(45% 45% at 70% 82%, #5a240c55, transparent);
}

.foundry > header,
.foundry > main {
  width: min(100%, 96rem);
  margin-inline: auto;
  padding-inline: 1.5rem;
}

.foundry > header {
  display: flex;
  align-items: center;
  gap: 0.25rem;
  height: 3.5rem;
}

h1 {
  margin: 0 auto 0 0;
  font-size: 1.7rem;
  font-weight: 400;
  white-space: nowrap;
}

h1 em { color: var(--brass) }

h2 {
  font-family: var(--font-heading);
  margin: 0;
  font-size: 1.35rem;
  font-weight: 400;
}

.foundry > main {
  display: grid;
  grid-template-columns: minmax(0, 1fr) 25rem;
  gap: 1.5rem;
  padding-bottom: 0.75rem;
}

/* It doesn't grow with the panel, so a message there can't move the bell under a held brush. */
.floor {
  display: grid;
  max-height: max(25.5rem, 100dvh - 17.25rem);
  place-content: center stretch;
  justify-items: center;
}

/* The stage is as large as it can be with the row of bells still in the window. */
.stage {
  position: relative;
  width: min(100%, max(34rem, (100dvh - 18.5rem) * 4 / 3));
  aspect-ratio: 4 / 3;
  user-select: none;
  -webkit-user-select: none;
}

.stage > :is(svg, canvas) {
  position: absolute;
  inset: 0;
  width: 100%;
  height: 100%;
}

.stage text {
  font: italic 19px var(--font-heading);
  paint-order: stroke;
  stroke: var(--soot);
  stroke-width: 4;
  stroke-linejoin: round;
}

/* A second line goes below the stage, clear of the bell and the brush. */
.caption {
  position: absolute;
  inset: max(95%, 100% - 1.2em) 0 auto;
  margin: 0;
  color: var(--chalk);
  font: italic 1.1rem/1.2 var(--font-heading);
  text-align: center;
  pointer-events: none;
}

.refusal { color: #ff9c8a }

aside {
  display: grid;
  align-content: center;
  gap: 0.5rem;
}

aside p { margin: 0 }

@media (max-width: 56rem) {
  .foundry > header,
  .foundry > main { padding-inline: 0.75rem }

  .foundry > main {
    grid-template-columns: minmax(0, 1fr);
    gap: 0.75rem;
  }

  .floor { max-height: none }

  .stage {
    width: min(100%, 120dvh);
    margin-bottom: 1.1rem;
  }

  h1 { font-size: 1.35rem }
}

@media (max-width: 32rem) {
  .stage text { font-size: 28px }
  .caption { font-size: 0.92rem }
}
