.garland {
  --peg: clamp(4.6rem, 8.5vw, 7rem);
  --sag: calc(var(--peg) * 0.22);

  display: flex;
  height: calc(var(--peg) * 1.2);
  padding: 0.3rem 0.25rem 0;
  overflow: auto hidden;
  scrollbar-width: none;
}

/* The string only needs a scroll bar once it has more banners than a small screen can show. */
.garland:has(.swag:nth-child(2) .hung) { scrollbar-width: thin; scrollbar-color: var(--rim) transparent }

.swag { position: relative; display: flex; flex: none }

.string {
  position: absolute;
  z-index: 1;
  width: 100%;
  height: var(--sag);
  overflow: visible;
  pointer-events: none;
}

.string path { fill: none; stroke: #d9c9a8; stroke-width: 1.5; vector-effect: non-scaling-stroke }

/* Each peg follows the string's parabola, in its height and in its slope. */
.peg {
  width: var(--peg);
  padding-inline: calc(var(--peg) * 0.05);
  translate: 0 calc(var(--sag) * (1 - 0.16 * var(--from-middle) * var(--from-middle)) - 1px);
  transform: skewY(calc(-4deg * var(--from-middle)));
  perspective: 20rem;
}

.flag {
  display: block;
  width: 100%;
  transform-origin: top;
  animation: flutter 3.4s calc(var(--index) * -0.47s) ease-in-out infinite;
}

.uncut { overflow: visible; fill-opacity: 0.1; stroke-opacity: 0.75; stroke-width: 1.6 }
.hung { display: block; width: 100%; padding: 0; background: none; cursor: pointer }
.hung:hover .flag { animation-duration: 1.1s }

@keyframes flutter {
  0%, 100% { transform: rotateX(-6deg) skewX(-2.5deg) }
  35% { transform: rotateX(24deg) skewX(3.5deg) }
  65% { transform: rotateX(8deg) skewX(0.5deg) }
}

@media (prefers-reduced-motion: reduce) {
  .flag { animation: none }
}
