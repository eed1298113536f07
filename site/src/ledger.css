dl { display: grid; gap: 0.3rem; max-width: 20rem; margin: 0.75rem 0 0 auto; break-inside: avoid }
dl > div { display: flex; justify-content: space-between; gap: 1rem }
dd { margin: 0; font-variant-numeric: tabular-nums }
.guessed { color: var(--tone) }
.total { padding-top: 0.4rem; border-top: 2px solid; font-size: 1.15rem; font-weight: 650 }
.total dt { font: inherit; color: inherit }
