.picker { position: relative; display: flex; align-items: center; gap: 0.5rem; margin-inline-end: auto }

/* They lie over the sunrise, so each has a dark ground. */
.picker :is(button, label) {
  height: 2rem;
  min-height: 0;
  margin: 0;
  padding: 0 0.75rem;
  border: 1px solid var(--edge);
  border-radius: 2rem;
  background: #07142acc;
  color: var(--ink);
  font-size: 0.85rem;
  font-weight: 400;
  white-space: nowrap;
}

.picker button:hover { background: var(--hover-ground) }
.picker :is(button[aria-pressed="true"], label.chosen) { border-color: var(--primary); background: var(--chosen-ground) }

.picker label { display: flex; align-items: center; gap: 0.3rem; cursor: text }
.picker label:focus-within { outline: 2px solid var(--primary); outline-offset: 2px }

/* A phone zooms in on a field whose text is any smaller than this. */
.picker input {
  width: 2.6rem;
  height: 100%;
  min-height: 0;
  padding: 0;
  border: 0;
  border-radius: 0;
  outline: 0;
  background: none;
  box-shadow: none;
  color: inherit;
  font-size: 1rem;
}

.picker input::placeholder { color: var(--faint-ink); font-size: 0.85rem }

.picker .refusal {
  position: absolute;
  top: calc(100% + 0.4rem);
  padding: 0.2rem 0.75rem;
  border-radius: 2rem;
  background: var(--abyss);
  color: #ffc078;
  font-size: 0.85rem;
  white-space: nowrap;
}

@media (width < 24rem) {
  .picker { gap: 0.25rem; margin-inline-start: -0.5rem }
  .picker :is(button, label) { padding: 0 0.5rem; font-size: 0.8rem }
}
