@import "stet/look";

@palette { color: #4fd6cf; gray: cool }

:root {
  --font-heading: "Iowan Old Style", "Palatino Linotype", Palatino, Georgia, serif;
  --abyss: #04080f;
  --ink: #e8f2f8;
  --faint-ink: #9db4c6;

  /* A control's border, and its ground when it's under the mouse or is the one that's chosen. */
  --edge: #34506a;
  --hover-ground: #12263a;
  --chosen-ground: #0b2c3a;

  /* This marks whatever is on, or is singing. */
  --glow: #c8fff6;
}

body { margin: 0; background: var(--abyss) }

.game {
  display: grid;
  grid-template: minmax(15rem, 1fr) auto / minmax(0, 1fr);
  min-height: 100dvh;
  background: var(--abyss);
  color: var(--ink);
}

.game :is(h1, h2, p) { margin: 0 }
.game :is(h1, h2) { font-family: var(--font-heading); font-weight: 400; letter-spacing: 0.01em; line-height: 1.15 }

.game dialog { border-color: var(--edge); background: #0a1a2c }
.game dialog h2 { margin-bottom: 0.5rem; font-size: 1.4rem }

/* Messages keep to the window's top half, clear of the main button and of a dialog's. If they pile
   up there, the newest is the one in view. Only `!important` can change the widget's own height. */
.toasts {
  --top: 3rem;
  --toasts-inset: var(--top) 1rem auto;
  width: auto;
  max-width: 28rem;
  max-height: calc(50dvh - var(--top)) !important;
  margin-inline: auto;
  overflow-y: auto;
  scroll-snap-type: y mandatory;
  scrollbar-width: none;
}

.toast { margin: 0; overflow-wrap: anywhere }
.toast + .toast { margin-top: 0.5rem }
.toast:is(:last-child, :focus-within) { scroll-snap-align: end }

.stage { position: relative }
.stage canvas { position: absolute; inset: 0; width: 100%; height: 100% }

/* A long press has to sing, and not scroll the page or select anything. */
.playing, .sing {
  touch-action: none;
  user-select: none;
  -webkit-user-select: none;
  -webkit-touch-callout: none;
  -webkit-tap-highlight-color: transparent;
}

/* The dock and the finale both have words in a `telling`, and buttons in their `actions`. */
.telling { display: grid; gap: 0.35rem; align-content: start }
.telling h2 { font-size: 1.75rem }
.telling .link { font-size: inherit }
.telling p { color: var(--faint-ink); font-size: 0.9rem; line-height: 1.4 }

.game .eyebrow {
  color: var(--primary-text);
  font-size: 0.7rem;
  letter-spacing: 0.12em;
  text-transform: uppercase;
}

.actions { display: grid; gap: 0.6rem; text-align: center }
.actions small { color: var(--faint-ink) }
.actions button { min-height: 2.75rem; border-radius: 3rem; font-size: 0.95rem }
.actions .primary { min-height: 3.25rem }
.game button.quiet { border: 1px solid var(--edge); background: transparent; color: var(--ink) }
.game button.quiet:hover { background: var(--hover-ground) }
.game button.quiet[aria-pressed="true"] { border-color: var(--primary); background: var(--chosen-ground) }

@media (width < 60rem) {
  .telling { align-self: start }
  .telling h2 { font-size: 1.4rem }
  .telling p { font-size: 0.82rem }
  .actions { grid-auto-flow: column; grid-auto-columns: 1fr; align-items: center }
  .actions small { display: none }
  .actions :is(button, .primary) { min-height: 3.25rem }
}

/* A phone on its side has no height to spare. */
@media (height < 32rem) and (width >= 35rem) {
  .game { grid-template-rows: minmax(12rem, 1fr) auto }
  .game:has(.finale) { grid-template-rows: minmax(7rem, 1fr) auto }
  .toasts { --top: 2.5rem; --toasts-inset: var(--top) 12.5rem auto 1rem }
  .telling { gap: 0.15rem; align-self: center }
  .telling h2 { font-size: 1.1rem }
  .telling p { font-size: 0.72rem; line-height: 1.25 }
  .actions { grid-auto-flow: row; gap: 0.3rem }
  .actions small { display: none }
  .actions :is(button, .primary) { min-height: 2.5rem; font-size: 0.85rem }
}
