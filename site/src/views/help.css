.help { width: min(38rem, 100vw - 1rem); max-width: none; background: var(--night) }

h2 { margin: 0; font-size: 1.7rem; outline: none }
h3 { margin: 0.9rem 0 0; color: var(--tissue); font-size: 1.05rem }
p { margin: 0.2rem 0 0; color: var(--haze) }
b { color: var(--cream); white-space: nowrap }
details { margin-top: 0.9rem }

.story { display: flex; flex-wrap: wrap; justify-content: center; align-items: center; gap: 1rem 1.5rem }
.story p { flex: 1 1 16rem }
.example { width: 12rem; margin-block: 0.5rem }
