.prompt {
  position: absolute;
  bottom: 2rem;
  left: 50%;
  translate: -50%;
  padding: 0.3rem 1.25rem;
  border: 1px solid #34506a;
  border-radius: 2rem;
  background: var(--abyss);
  color: var(--faint-ink);
  font: italic 1.15rem var(--font-heading);
  pointer-events: none;
}

.prompt.now { border-color: #ffe9a8; background: #ffe9a8; color: var(--abyss) }
