.presets { display: flex; flex-wrap: wrap; gap: 0.5rem; margin-top: 0.25rem }
.presets button { border-radius: 2rem }

/* Each note has a column of its own, over its number. A long one fills that, and a short one half. */
.score.composer, .lengths { display: grid; grid-template-columns: repeat(12, minmax(0, 1fr)) }
.composer :global(.bead) { --margin: 4%; justify-self: center; width: calc(var(--beats) * 50%) }

/* In the narrowest columns it's flatter too, so that a long one still looks long. */
.composer { container-type: inline-size }
.composer :global(.bead)::before { max-height: 4.5cqw }

/* The slider is inside its bead, but has to fill the whole column. So it's twice as wide as a short
   bead, and just as wide as a long one. */
.composer input {
  position: absolute;
  inset: 0 auto 0 50%;
  translate: -50%;
  width: calc(200% / var(--beats));
  max-width: none;
  height: 100%;
  min-height: 0;
  margin: 0;
  writing-mode: vertical-lr;
  direction: rtl;
  opacity: 0;
  cursor: ns-resize;
  touch-action: none;
}

.lengths { margin-top: 0.25rem }

.lengths button {
  display: grid;
  place-content: center stretch;
  justify-items: center;
  gap: 0.15rem;
  height: 1.75rem;
  min-height: 0;
  padding: 0;
  border: 1px solid var(--edge);
  border-radius: 0.4rem;
  color: var(--ink);
  font-size: 0.7rem;
  line-height: 1;
  touch-action: manipulation;
}

.lengths button::after { content: ""; width: 35%; height: 0.25rem; border-radius: 1rem; background: var(--tone) }
.lengths button[aria-checked="true"]::after { width: 70% }
.lengths button[aria-checked="true"]:enabled { border-color: var(--primary); background: var(--chosen-ground) }
.lengths button:disabled { border-color: transparent; color: var(--faint-ink); opacity: 1 }

/* It may need two lines, and borrows their room from around it, so that the sea doesn't jump at Begin. */
.caption {
  display: grid;
  align-content: center;
  height: calc(1lh + 0.75rem);
  color: var(--faint-ink);
  font-size: 0.8rem;
  text-align: center;
}

.caption p { line-height: 1.15 }
.caption button { font-size: inherit }

@media (width >= 60rem) and (height >= 32rem) {
  .caption { margin-block: -0.375rem }
}

/* Sideways, these two are cells of the first screen's own grid. The caption mustn't widen its column. */
@media (height < 32rem) and (width >= 35rem) {
  .staff { grid-area: staff }
  .caption { grid-area: caption; contain: inline-size; font-size: 0.75rem; text-align: start }
}
