aside { grid-area: aside; display: grid; align-content: start; gap: 0.8rem }

figure {
  display: grid;
  justify-items: center;
  gap: 0.5rem;
  margin: 0;
  padding: 1.1rem 1rem 0.6rem;
  border-radius: var(--radius);
  background: var(--dusk);
}

figcaption { color: var(--haze); font-size: 0.8rem }

/* The dashes show where the sheet lay before its flaps were turned in. */
.packet { width: min(13rem, 100%); outline: 1px dashed var(--rim) }

ul { margin: 0; padding: 0; color: var(--haze); font-size: 0.875rem }
li { margin: 0 }

.legend { display: flex; flex-wrap: wrap; justify-content: space-evenly; list-style: none }
.legend li { display: flex; align-items: center; gap: 0.35rem }
.legend svg { width: 1.15rem; fill: var(--tissue) }

.rules { display: grid; gap: 0.2rem; padding-inline-start: 1rem }
.rules ::marker { color: var(--tissue) }

@media (width < 56rem) {
  aside { justify-self: center; width: min(100% - 1.5rem, 22rem); margin-top: 0.5rem }
}
