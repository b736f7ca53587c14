section {
  min-height: 13rem;
  background: linear-gradient(#0007, #0002 5rem);
}

/* The header is the oak beam. */
header {
  display: flex;
  align-items: center;
  gap: 0.4rem;
  height: 2.6rem;
  padding-inline: max(min(1.5rem, 3vw), 50% - 46.5rem);
  background:
    repeating-linear-gradient(179.6deg, #0000 0 5px, #0002 6px, #0000 8px 13px),
    linear-gradient(#5a3d22, #3a2614);
  box-shadow: inset 0 1px #fff2, 0 5px 12px #0008;
}

h2 {
  margin-right: auto;
  font-size: 1.15rem;
  white-space: nowrap;
}

.bare {
  margin: 4rem 1rem 0;
  color: var(--faded);
  font: italic 1.1rem var(--font-heading);
  text-align: center;
}

.hooks {
  display: flex;
  flex-wrap: wrap;
  justify-content: center;
  gap: 0;
}

.hooks :global(li) {
  display: flex;
  flex-wrap: wrap;
  place-content: start center;
  gap: 0;
  width: clamp(5.25rem, 10vw, 7rem);
  padding: 0 0 0.25rem;
  border: 0;
  border-radius: 0;
  background: none;
  box-shadow: 0 -3px #3a2614;
}

.hooks :global(li > button:not(.ringer)) {
  width: 1.65rem;
  min-width: 0;
  height: 1.65rem;
  min-height: 0;
  margin: 0;
  padding: 0;
  color: var(--faded);
  opacity: 0.7;
}

.hooks :global(li:is(:hover, :focus-within) > button:not(.ringer)) { opacity: 1 }

/* The handle's dots are a background, which fills whatever its border leaves. */
.hooks :global(li > button:first-child:not(.ringer)) {
  box-sizing: border-box;
  width: 26px;
  height: 26px;
  border: solid transparent;
  border-width: 4px 7px;
  background-clip: padding-box;
}

.ringer {
  position: relative;
  display: block;
  order: -1;
  width: 100%;
  padding: 0;
  text-align: center;
  touch-action: manipulation;
}

.swing {
  display: grid;
  transform-origin: top;
}

/* A dot on the lip may reach just past the picture. */
.swing :global(svg) {
  width: 100%;
  height: auto;
  overflow: visible;
  clip-path: inset(-4px);
}

.ringer:hover .swing { filter: brightness(1.2) }

.bell-note { font: 1.05rem/1.3rem var(--font-heading) }

.true-mark {
  position: absolute;
  top: 0.15rem;
  left: 50%;
  display: flex;
  align-items: center;
  gap: 0.1rem;
  margin-left: 0.3rem;
  color: var(--in-tune);
  font-size: 0.68rem;
  line-height: 1;
}

kbd {
  margin-left: 0.4rem;
  vertical-align: 2px;
}

@media (prefers-reduced-motion: no-preference) {
  .rung { animation: swing 1.8s ease-in-out }
}

@keyframes swing {
  0% { filter: brightness(1.9) drop-shadow(0 0 12px var(--brass)) }
  10% { rotate: 13deg }
  32% { rotate: -9deg }
  54% { rotate: 5deg }
  77% { rotate: -2deg }
}
