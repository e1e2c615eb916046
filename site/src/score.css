.score { display: flex; height: 6rem; margin: 0; padding: 0; list-style: none }

.bead {
  --size: 1rem;
  position: relative;
  flex: var(--beats) 0;
  margin: 0;
}

.bead::before {
  content: "";
  position: absolute;
  inset: auto var(--margin, 10%) calc(var(--pitch) / 7 * (100% - var(--size)));
  box-sizing: border-box;
  height: var(--size);
  border: 1.5px solid var(--tone);
  border-radius: var(--size);
  transition: background-color 0.25s, box-shadow 0.25s, border-color 0.25s, opacity 0.25s;
}

.next::before { border-color: white; box-shadow: 0 0 0 2px var(--tone) }
.flying::before { background-color: color-mix(in srgb, var(--tone) 35%, transparent) }
.lit::before { background-color: var(--tone); box-shadow: 0 0 0.8rem -0.1rem var(--tone) }
.gone::before { border: 1px dashed #52657a }

.bead.sounding { border-radius: 0.6rem; background: #ffffff14 }
.sounding.lit::before { border-color: white; box-shadow: 0 0 1.4rem 0.2rem var(--tone) }

.lost::before {
  content: "×";
  display: grid;
  place-content: center;
  border-color: #52657a;
  color: var(--faint-ink);
  font-size: 0.8rem;
  line-height: 0;
}

@media (width < 60rem), (height < 32rem) {
  .score { height: 4rem }
  .bead { --size: 0.8rem }
}
