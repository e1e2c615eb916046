.gauges {
  position: absolute;
  inset: auto 2rem 0.3rem;
  display: flex;
  justify-content: space-between;
  margin: 0;
  font-size: 0.8rem;
  font-variant-numeric: tabular-nums;
  pointer-events: none;
}

.gauges div { display: flex; align-items: baseline; gap: 0.5rem }
.gauges dt { color: var(--faint-ink); font-size: inherit; font-weight: 400 }
.gauges dd { margin: 0; font-weight: 600 }
.loud dd { color: #ff9a88 }

@media (width < 60rem) {
  .gauges { inset-inline: 1rem; font-size: 0.72rem }
}
