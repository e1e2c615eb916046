/* It lies over the seabed, just above the gauges, and a press on it reaches the sea. */
.coaching {
  position: absolute;
  inset: auto 0 2rem;
  display: grid;
  justify-items: center;
  gap: 0.25rem;
  pointer-events: none;
}

.prompt {
  padding: 0.3rem 1.25rem;
  border: 1px solid var(--edge);
  border-radius: 2rem;
  background: var(--abyss);
  color: var(--faint-ink);
  font: italic 1.15rem var(--font-heading);
}

.prompt.now { border-color: #ffe9a8; background: #ffe9a8; color: var(--abyss) }

.tapping { padding: 0.1rem 0.6rem; border-radius: 1rem; background: #04080fcc; font-size: 0.9rem; text-align: center }

@media (width < 60rem) {
  .coaching:has(.tapping) { bottom: 1.5rem }
  .tapping { font-size: 0.72rem }
}
