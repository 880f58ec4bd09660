/* A cell is as large as the width and the height of the window both allow. Large text widens the
   gutters only to a cell and a quarter, which is enough for two digits. */
.board {
  --gutter: min(clamp(1.5rem, 6cqw, 2.4rem), 125cqw / (var(--across) + 2.5));
  --cell: min(
    (100cqw - 2 * var(--gutter)) / var(--across),
    max(100dvh - 25rem, 19rem) / var(--down),
    5rem
  );

  display: grid;
  grid-template:
    ". column-counts ." var(--gutter)
    "row-counts paper row-handles" calc(var(--down) * var(--cell))
    ". column-handles ." 2.4rem
    / var(--gutter) calc(var(--across) * var(--cell)) var(--gutter);
  justify-content: center;
  user-select: none;
  -webkit-user-select: none;
}

/* A spare sheet has no handles, and its dialog says how much room there is. */
.spare {
  --cell: min((100cqw - var(--gutter) - 0.5rem) / var(--across), var(--room) / var(--down), 3rem);

  grid-template:
    ". column-counts ." var(--gutter)
    "row-counts paper ." calc(var(--down) * var(--cell))
    ". . ." 0.5rem
    / var(--gutter) calc(var(--across) * var(--cell)) 0.5rem;
}

.counts, .handles { z-index: 1; display: flex }
.of-rows { flex-direction: column }
.counts.of-columns { grid-area: column-counts }
.counts.of-rows { grid-area: row-counts }
.handles.of-columns { grid-area: column-handles; padding-inline: calc(var(--cell) / 2) }
.handles.of-rows { grid-area: row-handles; padding-block: calc(var(--cell) / 2) }

/* Each count and arrow is one cell long and centered on it, whatever the size of what's in it. */
.count, .handle { flex: 1 1 0; display: grid; place-items: center; min-width: 0; min-height: 0 }
.of-columns > * { justify-content: center }
.of-rows > * { align-content: center }

.count {
  font: 700 min(clamp(0.9rem, var(--cell) * 0.42, 1.5rem), var(--cell) * 0.8) / 1 var(--font-sans);
  font-variant-numeric: tabular-nums;
}

.count span {
  display: grid;
  place-items: center;
  min-width: min(1.4em, var(--cell));
  height: min(1.4em, var(--cell));
  border-radius: 1em;
  transition: color 0.2s, background 0.2s;
}

.unknown { color: var(--rim) }
.echo { color: var(--haze); font-size: max(0.8em, min(1em, 11px)); font-weight: 400; font-style: italic }
.met { color: #8ee6a8; box-shadow: inset 0 0 0 1.5px #8ee6a866 }
.broken { color: var(--night); background: var(--alarm) }

.count.hinted span { color: var(--night); background: var(--gold) }

/* A handle is an arrowhead that points along the crease that it would make. */
.handle { --bare: #7566a3; padding: 0; background: none; cursor: pointer }

.handle::before {
  content: "";
  width: min(clamp(0.8rem, var(--cell) * 0.36, 1.25rem), var(--cell) * 0.75);
  aspect-ratio: 1;
  background: var(--bare);
  clip-path: polygon(50% 0, 100% 100%, 50% 76%, 0 100%);
  transition: background 0.15s, scale 0.15s;

  /* Otherwise Chromium gives a finger that's just beside the arrowhead to the next arrow. */
  pointer-events: none;
}

.crossed::before {
  background: var(--alarm);
  clip-path: polygon(
    14% 0, 50% 36%, 86% 0, 100% 14%, 64% 50%, 100% 86%,
    86% 100%, 50% 64%, 14% 100%, 0 86%, 36% 50%, 0 14%
  );
}

.of-rows .handle::before { rotate: -90deg }
.handle:where(:not(.crossed)):hover::before { background: var(--cream) }
.handle[aria-pressed="true"]::before { background: var(--gold); scale: 1.3 }
.handle.hinted { border-radius: 2rem; box-shadow: inset 0 0 0 2px var(--cream) }
.handle.partner { border-radius: 2rem; background: #ffcf6b2e; box-shadow: inset 0 0 0 1.5px var(--gold) }

/* The board is a picture, which a theme's few colors would blank out. So it keeps its own, on its
   own patch of night, and the faintest of them are made stronger. */
@media (forced-colors: active) {
  .board {
    forced-color-adjust: none;
    justify-self: center;
    border-radius: var(--radius);
    color: var(--cream);
    background: var(--night);
    box-shadow: 0 0 0 0.2rem var(--night);
  }

  .unknown { color: var(--haze) }
  .count:not(.hinted) .met { box-shadow: inset 0 0 0 1.5px }
  .handle { --bare: #9486c2; border: 0 }
}
