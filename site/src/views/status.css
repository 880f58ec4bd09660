.crease-counts { display: flex; gap: 0.4rem; margin: 0; padding: 0; list-style: none }

.crease-counts li {
  display: flex;
  align-items: center;
  gap: 0.5rem;
  margin: 0;
  padding: 0.2rem 0.75rem;
  border-radius: 1rem;
  background: var(--dusk);
  font-size: 0.85rem;
}

.crease-counts .done { color: var(--gold) }
.crease-counts li::before { content: ""; border: 0 dashed }
.crease-counts .of-columns::before { height: 1rem; border-left-width: 2px }
.crease-counts .of-rows::before { width: 1rem; border-top-width: 2px }

/* Show me is beside the hint's words, since among the tools it would push Do it aside. */
.saying { display: flex; justify-content: center; align-items: center }
.saying button { flex: none; min-height: 2.7em; margin-inline-end: 0.75rem }

/* There's room for the longest message, so the tools below never move. */
.message {
  display: grid;
  place-content: center;
  min-height: 2.7em;
  margin: 0;
  padding-inline: 0.75rem;
  color: var(--haze);
  line-height: 1.35;
  text-align: center;
  text-wrap: balance;
}

.wrong { color: var(--alarm) }
.hinting { color: var(--gold) }
.solved { color: var(--gold); font-weight: 600 }

@container (width < 35rem) {
  .message { min-height: 4.05em }
}

@media (width < 16rem) {
  .crease-counts, .saying { flex-wrap: wrap; justify-content: center }
}
