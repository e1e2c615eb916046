.title {
  position: absolute;
  inset: 58% 0 0;
  padding: 0 1.25rem 5vh;
  background: linear-gradient(transparent, #04080fb3 60%, var(--abyss));
  display: grid;
  place-content: center;
  justify-items: center;
  gap: 0.6rem;
  text-align: center;
  text-shadow: 0 0 1.5rem var(--abyss), 0 0 0.4rem var(--abyss);
}

.title h1 { font-size: clamp(1.75rem, min(9vw, 9vh), 5.5rem); font-style: italic }
.title p { max-width: 36rem; color: #c3d6e4; font-size: clamp(0.8rem, min(3.6vw, 2.1vh), 1.2rem); line-height: 1.45 }

/* It reaches well past the song, since a browser moves a tap to a control that it narrowly misses. */
.welcome { position: relative }
.shield { position: absolute; inset: -2rem 0 0 }
.welcome :global(:is(.actions, .caption) button) { position: relative; z-index: 1 }

/* The switches and the caption take their room from the rest of the dock, so that the sea doesn't
   jump at Begin. */
@media (width < 60rem) {
  .dock.welcome { grid-template-rows: 5.25rem auto 3.25rem }
  .welcome .telling { gap: 0.2rem }
}

@media (height < 32rem) and (width >= 35rem) {
  .dock.welcome {
    grid-template:
      "telling staff actions" 4.75rem
      "caption staff actions" 1.75rem
      / max-content minmax(0, 1fr) clamp(5rem, 40vw - 11rem, 10rem);
    gap: 0 0.75rem;
  }

  .welcome .telling { gap: 0.05rem }
  .dock.welcome .song { display: contents }
  .welcome .actions { grid-area: actions }
}
