.trial {
  width: min(38rem, 100vw - 0.5rem);
  max-width: none;
  max-height: calc(100dvh - 0.5rem);
  padding: 1rem clamp(0.4rem, 2vw, 1.25rem);
  background: var(--night);
  text-align: center;
}

/* `--room` is the height that's left for the sheet. */
.layout {
  --room: max(100dvh - 22rem, 11rem);

  display: grid;
  grid-template: "title" "sheet" "telling" "controls" / minmax(0, 1fr);
  gap: 0.6rem 1rem;
}

hgroup { grid-area: title; margin: 0 }
h2 { margin: 0; font-size: clamp(1rem, 4.4vw, 1.25rem) }
p { margin: 0; line-height: 1.35; text-wrap: balance }
b { color: var(--cream) }

/* Both have room for their longest words, so the buttons stay under the player's finger. */
.folding { min-height: 2.7em; margin-top: 0.2rem; color: var(--haze) }
.telling { grid-area: telling; min-height: 5.4em; color: var(--gold) }
.failed { color: var(--alarm) }

.spare-sheet { grid-area: sheet; container-type: inline-size; align-self: center }

.controls { grid-area: controls; display: grid; grid-template-columns: 1fr 1fr; gap: 0.4rem }

/* A quick run of taps steps on, and doesn't zoom. */
.controls button { min-height: 2.75rem; padding-inline: 0.4rem; touch-action: manipulation }

@media (height < 32rem) and (width > 34rem) {
  .trial { width: min(52rem, 100vw - 0.5rem); padding-block: 0.6rem }

  .layout {
    --room: calc(100dvh - 4.75rem);

    grid-template: "sheet title" "sheet telling" 1fr "sheet controls" / minmax(0, 1fr) 18.5rem;
  }
}
