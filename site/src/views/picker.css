.levels {
  display: grid;
  grid-template-columns: repeat(4, 1fr);
  gap: 0.35rem;
}

.level {
  display: grid;
  justify-items: center;
  gap: 0;
  padding: 0.45rem 0;
  border-radius: var(--radius);
  background: var(--dusk);
  font-weight: 600;
  cursor: pointer;
}

.level small { color: var(--haze); font-size: 0.75rem; font-weight: 400 }
.level:hover { background: var(--rim) }
.level[aria-pressed="true"] { color: var(--night); background: var(--tissue) }
.level[aria-pressed="true"] small { color: inherit }

.numbers { display: flex; align-items: center; gap: 0.25rem }
.numbers h2 { display: flex; align-items: center; gap: 0.4rem; margin: 0; font-size: 1.35rem }
.tick { display: flex; color: var(--gold) }

@media (width < 16rem) {
  .levels { grid-template-columns: repeat(auto-fit, minmax(4.5rem, 1fr)) }
}
