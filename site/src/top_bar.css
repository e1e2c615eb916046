.top {
  position: absolute;
  inset: 0 0 auto;
  display: flex;
  align-items: center;
  justify-content: end;
  gap: 0.25rem;
  padding: 0.6rem 1.25rem 0 2rem;
}

.top hgroup { display: grid; gap: 0; margin: 0; margin-inline-end: auto }
.top .ocean-name { color: var(--ink); font-size: 0.75rem; line-height: 1.2; white-space: nowrap; text-shadow: 0 0 0.3rem var(--abyss) }
.top h1 { font-size: 1.25rem; font-style: italic; white-space: nowrap }

.top button { border-radius: 2rem; background: none; color: #b4c4d4 }
.top button[aria-pressed="true"] { color: var(--glow) }
.top button:hover { background: #ffffff1f }

.route { display: flex; margin: 0 1rem; padding: 0; list-style: none; font-size: 0.8rem }
.route li { display: flex; align-items: center; gap: 0.4rem; margin: 0; color: #b4c4d4 }
.route li + li::before { content: ""; width: 1.25rem; margin-inline-start: 0.4rem; border-top: 1px dotted }
.route li.reached { color: white }

.count {
  display: grid;
  place-content: center;
  width: 1.4rem;
  height: 1.4rem;
  border: 1px solid;
  border-radius: 50%;
  font-size: 0.7rem;
}

.count:empty { width: 0.6rem; height: 0.6rem }
[aria-current] .count { border: 0; background: var(--glow); color: var(--abyss); font-weight: 700 }

@media (width < 60rem) {
  .top { padding: 0.4rem 0.5rem 0 1rem }
  .top h1 { font-size: 1.05rem }
  .route { display: none }
}

@media (height < 32rem) {
  .top { padding-top: 0.1rem }
}

/* Sideways, a second line would lie on the horizon. */
@media (height < 32rem) and (width >= 35rem) {
  .top hgroup { display: flex; align-items: baseline; gap: 0.6rem }
}
