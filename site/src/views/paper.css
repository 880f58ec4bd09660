.paper {
  grid-area: paper;
  position: relative;
  display: grid;
  grid-template: repeat(var(--down), minmax(0, 1fr)) / repeat(var(--across), minmax(0, 1fr));
  background: var(--tissue);
  box-shadow: 0 0 5rem -1.5rem var(--tissue);
  touch-action: pinch-zoom;
}

/* The thicker the folded paper is at a cell, the deeper its color. */
.cell {
  position: relative;
  min-width: 0;
  min-height: 0;
  padding: 0;
  border-radius: 0;
  background: var(--shade);
  box-shadow: inset 0 0 0 0.5px #1b123338;
  cursor: pointer;
  transition: background 0.25s;
}

.layers-1 { --shade: color-mix(in oklab, var(--tissue), white 26%) }
.layers-2 { --shade: var(--tissue) }
.layers-4 { --shade: oklch(from var(--tissue) calc(l - 0.08) calc(c + 0.02) calc(h - 7)) }

.cell svg {
  position: absolute;
  inset: 0;
  width: 100%;
  height: 100%;
  fill: var(--night);
  pointer-events: none;
  animation: snip 0.2s ease-out;
}

@keyframes snip { from { scale: 0.2; rotate: -25deg } }

.dot { fill: #fff; stroke: #1b123380; stroke-width: 0.5 }

.lit { box-shadow: inset 0 0 0 2px #fff }
.cell:focus-visible { z-index: 1; outline: 3px solid #fff; box-shadow: 0 0 0 7px var(--night) }

.hinted::after {
  content: "";
  position: absolute;
  inset: 8%;
  border: 3px solid #fff;
  border-radius: 50%;
  box-shadow: 0 0 0 2px var(--night), inset 0 0 0 2px var(--night);
}

.loose {
  background: repeating-linear-gradient(45deg, var(--shade) 0 4px, var(--night) 4px 6px);
}

.crease {
  --at: calc(var(--after) * var(--cell) - 1.5px);
  position: absolute;
  border: 0 dashed #fff;
  filter: drop-shadow(0 0 1.5px var(--night));
  pointer-events: none;
}

.crease.of-columns { inset: 0 auto -0.5rem var(--at); border-left-width: 3px }
.crease.of-rows { inset: var(--at) -0.5rem auto 0; border-top-width: 3px }

.spare { box-shadow: none; touch-action: auto }
.spare .cell { cursor: default }

/* The ring goes round a mark that's already made, and mustn't hide it. */
.spare .hinted::after { inset: 0; border-width: 2px; box-shadow: 0 0 0 1px var(--night) }

.spare .loose { --shade: var(--alarm); box-shadow: inset 0 0 0 2px var(--cream) }

/* A frame round the row or the column that can't get its count. */
.fault {
  --at: calc(var(--place) * var(--cell) - 3px);
  position: absolute;
  border: 3px solid var(--alarm);
  border-radius: 4px;
  box-shadow: 0 0 0 2px var(--night), inset 0 0 0 1.5px var(--night);
}

.fault.of-columns { inset: -3px auto -3px var(--at); width: calc(var(--cell) + 6px) }
.fault.of-rows { inset: var(--at) -3px auto -3px; height: calc(var(--cell) + 6px) }

/* The paper keeps its colors with the rest of the board. */
@media (forced-colors: active) {
  .paper { box-shadow: none }
  .cell { border: 0 }
  .dot { stroke: var(--night); stroke-width: 1 }
}
