.showcase {
  width: min(38rem, 100vw - 1rem);
  max-width: none;
  overflow-x: hidden;
  background: var(--night);
  text-align: center;
}

.close { position: absolute; inset: 0.75rem 0.75rem auto auto }
h2 { margin: 0; font-size: 1.7rem }
p { margin: 0.2rem 0 0; color: var(--haze) }
footer { display: flex; flex-wrap: wrap; justify-content: center; gap: 0.5rem; margin: 0 }

.stage {
  position: relative;
  width: min(88%, 62dvh);
  margin: 1.25rem auto 1.5rem;
  perspective: 60rem;
}

/* This is the string, which runs on past both sides of the dialog. */
.stage::before {
  content: "";
  position: absolute;
  inset: -1px -20rem auto;
  border-top: 2px solid #d9c9a8;
  animation: appear 0.7s 2s both;
}

.trimmed {
  display: block;
  width: 100%;
  transform-origin: top;
  animation: appear 0.7s 2s both, sway 4.5s 2.7s ease-in-out infinite;
}

/* The bare sheet lies where the trimmed one will have its pattern, which is inside the margins
   that outline.stet gives it. */
.untrimmed {
  position: absolute;
  top: 50%;
  left: 50%;
  width: calc(100% * var(--across) / (var(--across) + 1));
  translate: -50% -50%;
  animation: appear 0.3s 2.4s reverse both;
}

@keyframes appear { from { opacity: 0 } }
@keyframes sway { 30% { transform: rotateX(11deg) skewX(1.2deg) } 70% { transform: rotateX(-4deg) skewX(-1deg) } }

@media (prefers-reduced-motion: reduce) {
  .trimmed, .stage::before { animation: none }
  .untrimmed { display: none }
}
