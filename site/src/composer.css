.presets { display: flex; flex-wrap: wrap; gap: 0.5rem; margin-top: 0.25rem }
.presets button { border-radius: 2rem }

.composer input {
  position: absolute;
  inset: 0;
  width: 100%;
  height: 100%;
  min-height: 0;
  margin: 0;
  writing-mode: vertical-lr;
  direction: rtl;
  opacity: 0;
  cursor: ns-resize;
  touch-action: none;
}

.caption { color: var(--faint-ink); font-size: 0.8rem; text-align: center }
.caption button { font-size: inherit }
