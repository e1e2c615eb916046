/* Its height is the same all through a journey, so that the sea above it never jumps. */
.dock {
  display: grid;
  grid-template-columns: min(25rem, 35vw) minmax(0, 38rem) 13rem;
  justify-content: space-between;
  align-items: center;
  gap: 0.5rem 3vw;
  min-height: 11.5rem;
  padding: 0.75rem 2rem;
}

.dock :global(.song) { display: grid; gap: 0.75rem }

.tally {
  display: flex;
  justify-content: center;
  gap: 1.25rem;
  margin: 0;
  padding: 0;
  list-style: none;
  color: var(--faint-ink);
  font-size: 0.8rem;
  font-variant-numeric: tabular-nums;
}

.tally li { margin: 0 }
.tally b { color: var(--ink) }

.actions .sing {
  min-height: 5rem;
  border: 2px solid var(--primary);
  background: var(--chosen-ground);
  color: var(--ink);
  font: italic 1.45rem var(--font-heading);
  transition: background-color 0.1s, box-shadow 0.2s, opacity 0.3s;
}

.actions .sing.singing { background: var(--glow); color: var(--abyss); box-shadow: 0 0 2.5rem #4fd6cf99 }
.actions .sing[aria-disabled="true"] { opacity: 0.35 }

@media (width < 60rem) {
  .dock { grid-template: 7.25rem auto 4rem / minmax(0, 1fr); padding: 0.75rem 1rem 1rem }
  .dock :global(.song) { gap: 0.4rem }
  .tally { gap: 0.9rem }
  .actions .sing { min-height: 4rem }
}

/* A phone on its side has no height to spare. */
@media (height < 32rem) and (width >= 35rem) {
  .dock { grid-template: 6.5rem / 5fr 4fr 10rem; gap: 1rem; min-height: 0; padding: 0.4rem 1rem }
  .dock :global(.song) { gap: 0.3rem }
  .tally { gap: 0.6rem; font-size: 0.68rem }
  .actions .sing { min-height: 4rem; font-size: 1.2rem }
}
