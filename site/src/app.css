.page { min-height: 100dvh }

main {
  display: grid;
  grid-template:
    "header table" auto
    "aside table" 1fr
    / 20.5rem minmax(0, 1fr);
  gap: 1.1rem 2.5rem;
  max-width: 74rem;
  margin-inline: auto;
  padding: 0.5rem 2rem 1rem;
}

header { grid-area: header; display: grid; gap: 0.7rem }
header p { margin: 0; color: var(--haze) }
h1 { margin: 0; font-size: 1.5rem; font-weight: 400; line-height: 1.05 }
h1 em { display: block; color: var(--tissue); font-size: 2.6rem; font-weight: 700 }

.table {
  grid-area: table;
  container-type: inline-size;
  display: grid;
  grid-template-columns: minmax(0, 1fr);
  align-content: start;
  gap: 0.4rem;
}

.caption {
  display: flex;
  flex-wrap: wrap;
  justify-content: center;
  align-items: center;
  gap: 0.1rem 1.25rem;
}

@media (width < 56rem) {
  main {
    grid-template: "header" "table" "aside" / minmax(0, 1fr);
    gap: 0.75rem;
    max-width: 44rem;
    padding-inline: 0.25rem;
  }

  header { gap: 0.5rem; padding-inline: 0.75rem; text-align: center }
  header p { font-size: 0.875rem }
  h1 em { display: inline; font-size: 1em }
}
