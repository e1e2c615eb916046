.presets { display: flex; flex-wrap: wrap; gap: 0.5rem; margin-top: 0.25rem }
.presets button { border-radius: 2rem }

.composer input {
  position: absolute;
  inset: 0;
  width: 100%;
  height: 100%;
  min-height: 0;
  margin: 0;
  writing-mode: vertical-lr;
  direction: rtl;
  opacity: 0;
  cursor: ns-resize;
  touch-action: none;
}

.lengths { display: grid; grid-template-columns: repeat(12, minmax(0, 1fr)); margin-top: 0.25rem }

.lengths button {
  display: grid;
  place-content: center stretch;
  justify-items: center;
  gap: 0.15rem;
  height: 1.75rem;
  min-height: 0;
  padding: 0;
  border: 1px solid #34506a;
  border-radius: 0.4rem;
  color: var(--ink);
  font-size: 0.7rem;
  line-height: 1;
  touch-action: manipulation;
}

.lengths button::after { content: ""; width: 35%; height: 0.25rem; border-radius: 1rem; background: var(--tone) }
.lengths button[aria-checked="true"]::after { width: 70% }
.lengths button[aria-checked="true"]:enabled { border-color: var(--primary); background: #0b2c3a }
.lengths button:disabled { border-color: transparent; color: var(--faint-ink); opacity: 1 }

.caption { color: var(--faint-ink); font-size: 0.8rem; text-align: center }
.caption button { font-size: inherit }

/* Sideways, these two are cells of the first screen's own grid. */
@media (height < 32rem) and (width >= 35rem) {
  .staff { grid-area: staff }
  .caption { grid-area: caption; font-size: 0.75rem; text-align: start }
}
