.finale {
  display: grid;
  grid-template-columns: min(22rem, 28vw) minmax(0, 44rem) 13rem;
  justify-content: space-between;
  align-items: center;
  gap: 1.25rem 3vw;
  padding: 1rem 2rem 1.75rem;
}

.legs { margin: 0.5rem 0 0; padding: 0; list-style: none; font-size: 0.85rem }
.legs li { display: flex; justify-content: space-between; margin: 0; padding: 0.3rem 0; border-top: 1px solid #17283a }
.legs .clean :last-child { color: var(--faint-ink) }

.versions { display: grid; gap: 1.25rem }
.version { display: grid; gap: 0.25rem }
.version button { justify-self: start; border-radius: 2rem }

.finale .actions { grid-auto-flow: row }
.again { display: grid; grid-template-columns: 1fr 1fr; gap: 0.4rem }
.finale .again button { padding-inline: 0; font-size: 0.85rem }
.keepsakes { display: flex; flex-wrap: wrap; justify-content: center; align-items: center; gap: 0 0.75rem }
.finale .keepsakes small { display: block }
.finale .keepsakes button { min-height: 1.75rem; font-size: 0.85rem }

@media (width < 60rem) {
  .finale { grid-template-columns: minmax(0, 1fr); gap: 0.9rem; padding: 0.75rem 1rem 0.5rem }
  .legs li { padding: 0.1rem 0; font-size: 0.78rem }
  .versions { gap: 0.6rem }
  .finale .actions { grid-template-columns: 1fr 1fr; gap: 0.4rem }
  .keepsakes { grid-column: 1 / -1 }
}

@media (width < 22rem) {
  .finale .actions { grid-template-columns: 1fr }
}

/* On a phone held sideways, the ocean, the verdict, the scores and the main button show at once. */
@media (height < 32rem) and (width >= 35rem) {
  .finale { grid-template: 10rem / minmax(0, 3fr) minmax(0, 4fr) 10rem; gap: 1rem; padding: 0.4rem 1rem }
  .finale .telling { align-self: start }
  .legs { margin-top: 0.2rem }
  .legs li { padding: 0.1rem 0; font-size: 0.72rem }
  .versions { gap: 0.3rem }
  .version { gap: 0.15rem }
  .version button { min-height: 1.75rem; padding-block: 0; font-size: 0.78rem }
  .version :global(.score) { height: 2.9rem }
  .finale .actions { grid-template-columns: 1fr }
  .finale .again button { font-size: 0.78rem }
}
