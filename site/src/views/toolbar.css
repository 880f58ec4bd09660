.toolbar {
  display: flex;
  flex-wrap: wrap;
  justify-content: center;
  align-items: center;
  gap: 0.4rem;
}

.toolbar button { min-height: 2.5rem }
.segmented { margin-inline-end: 0.4rem; background: var(--dusk) }
.segmented [aria-pressed="true"] { color: var(--night); background: var(--cream) }
.hint { min-width: 5.25rem }
