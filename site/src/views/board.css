/* A cell is as large as the width and the height of the window both allow. */
.board {
  --gutter: clamp(1.5rem, 6cqw, 2.4rem);
  --cell: min(
    (100cqw - 2 * var(--gutter)) / var(--across),
    max(100dvh - 25rem, 19rem) / var(--down),
    5rem
  );

  display: grid;
  grid-template:
    ". column-counts ." var(--gutter)
    "row-counts paper row-handles" calc(var(--down) * var(--cell))
    ". column-handles ." 2.4rem
    / var(--gutter) calc(var(--across) * var(--cell)) var(--gutter);
  justify-content: center;
  user-select: none;
  -webkit-user-select: none;
}

/* A spare sheet has no handles, and its dialog says how much room there is. */
.spare {
  --cell: min((100cqw - var(--gutter) - 0.5rem) / var(--across), var(--room) / var(--down), 3rem);

  grid-template:
    ". column-counts ." var(--gutter)
    "row-counts paper ." calc(var(--down) * var(--cell))
    ". . ." 0.5rem
    / var(--gutter) calc(var(--across) * var(--cell)) 0.5rem;
}

.counts, .handles { z-index: 1; display: flex }
.of-rows { flex-direction: column }
.counts.of-columns { grid-area: column-counts }
.counts.of-rows { grid-area: row-counts }
.handles.of-columns { grid-area: column-handles; padding-inline: calc(var(--cell) / 2) }
.handles.of-rows { grid-area: row-handles; padding-block: calc(var(--cell) / 2) }

.count {
  flex: 1 1 0;
  display: grid;
  place-items: center;
  font: 700 clamp(0.9rem, var(--cell) * 0.42, 1.5rem) / 1 var(--font-sans);
  font-variant-numeric: tabular-nums;
}

.count span {
  display: grid;
  place-items: center;
  min-width: 1.4em;
  height: 1.4em;
  border-radius: 1em;
  transition: color 0.2s, background 0.2s;
}

.unknown { color: var(--rim) }
.echo { color: var(--haze); font-size: 0.8em; font-weight: 400; font-style: italic }
.met { color: #8ee6a8; box-shadow: inset 0 0 0 1.5px #8ee6a866 }
.broken { color: var(--night); background: var(--alarm) }

.count.hinted span { color: var(--night); background: var(--gold) }

/* A handle is an arrowhead that points along the crease that it would make. */
.handle {
  flex: 1 1 0;
  display: grid;
  place-items: center;
  min-width: 0;
  min-height: 0;
  padding: 0;
  background: none;
  cursor: pointer;
}

.handle::before {
  content: "";
  width: clamp(0.8rem, var(--cell) * 0.36, 1.25rem);
  aspect-ratio: 1;
  background: #7566a3;
  clip-path: polygon(50% 0, 100% 100%, 50% 76%, 0 100%);
  transition: background 0.15s, scale 0.15s;

  /* Otherwise Chromium gives a finger that's just beside the arrowhead to the next arrow. */
  pointer-events: none;
}

.crossed::before {
  background: var(--alarm);
  clip-path: polygon(
    14% 0, 50% 36%, 86% 0, 100% 14%, 64% 50%, 100% 86%,
    86% 100%, 50% 64%, 14% 100%, 0 86%, 36% 50%, 0 14%
  );
}

.of-rows .handle::before { rotate: -90deg }
.handle:where(:not(.crossed)):hover::before { background: var(--cream) }
.handle[aria-pressed="true"]::before { background: var(--gold); scale: 1.3 }
.handle.hinted { border-radius: 2rem; box-shadow: inset 0 0 0 2px var(--cream) }
.handle.partner { border-radius: 2rem; background: #ffcf6b2e; box-shadow: inset 0 0 0 1.5px var(--gold) }
