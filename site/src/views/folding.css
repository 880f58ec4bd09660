.folding {
  display: flex;
  flex-direction: column;
  width: 100%;
  perspective: 50rem;
}

.band, .leaf { position: relative; flex-basis: 0; transform-style: preserve-3d }
.band { display: flex }
.leaf svg { position: absolute; inset: 0; width: 100%; height: 100%; fill: var(--tissue); opacity: 0.72 }

/* The side flaps go in first and come out last, as they would have to with real paper. */
.leaf.near { --shut: rotateY(179deg); transform-origin: right }
.leaf.far { --shut: rotateY(-179deg); transform-origin: left }
.band.near { --shut: rotateX(-176deg); transform-origin: bottom }
.band.far { --shut: rotateX(176deg); transform-origin: top }
.base { --shut: none }

.closing .leaf { animation: shut 0.6s ease-in-out both }
.closing .band { animation: shut 0.6s 0.45s ease-in-out both }
.opening .band { animation: shut 0.9s 0.4s ease-in-out reverse both }
.opening .leaf { animation: shut 0.9s 1.1s ease-in-out reverse both }
.looping .leaf { animation: shut-first 3.6s ease-in-out infinite alternate }
.looping .band { animation: shut-last 3.6s ease-in-out infinite alternate }

@keyframes shut { to { transform: var(--shut) } }
@keyframes shut-first { 0%, 20% { transform: none } 50%, 100% { transform: var(--shut) } }
@keyframes shut-last { 0%, 50% { transform: none } 80%, 100% { transform: var(--shut) } }

@media (prefers-reduced-motion: reduce) {
  .folding :is(.leaf, .band) { animation: none }
  .closing :is(.leaf, .band) { transform: var(--shut) }
}
