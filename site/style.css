@import "stet/look";

@palette { color: #4fd6cf }

:root {
  --font-heading: "Iowan Old Style", "Palatino Linotype", Palatino, Georgia, serif;
  --abyss: #04080f;
  --ink: #e8f2f8;
  --faint-ink: #9db4c6;
}

body { margin: 0; background: var(--abyss) }

.game {
  display: grid;
  grid-template: minmax(15rem, 1fr) auto / minmax(0, 1fr);
  min-height: 100dvh;
  background: var(--abyss);
  color: var(--ink);
}

.game :is(h1, h2, p) { margin: 0 }
.game :is(h1, h2) { font-weight: 400; letter-spacing: 0.01em; line-height: 1.15 }

.stage { position: relative }
.stage canvas { position: absolute; inset: 0; width: 100%; height: 100% }

.top {
  position: absolute;
  inset: 0 0 auto;
  display: flex;
  align-items: center;
  gap: 1.5rem;
  padding: 0.6rem 1.5rem;
}

.top h1 { font-size: 1.25rem; font-style: italic; white-space: nowrap }
