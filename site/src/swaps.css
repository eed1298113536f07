.saving { padding-block: 0.5rem; background: var(--tint) }
.saving > :global(svg) { color: var(--tone) }
.saving > button { margin-inline-start: auto; border: 1px solid var(--border); background: var(--card) }
.swap { font-size: 0.8rem; font-weight: 500; font-variant-numeric: tabular-nums }
