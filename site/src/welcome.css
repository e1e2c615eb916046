.title {
  position: absolute;
  inset: 58% 0 0;
  padding: 0 1.25rem 5vh;
  background: linear-gradient(transparent, #04080fb3 60%, var(--abyss));
  display: grid;
  place-content: center;
  justify-items: center;
  gap: 0.6rem;
  text-align: center;
  text-shadow: 0 0 1.5rem var(--abyss), 0 0 0.4rem var(--abyss);
}

.title h1 { font-size: clamp(1.75rem, min(9vw, 9vh), 5.5rem); font-style: italic }
.title p { max-width: 36rem; color: #c3d6e4; font-size: clamp(0.8rem, min(3.6vw, 2.1vh), 1.2rem); line-height: 1.45 }
