dl { display: grid; gap: 0.3rem; max-width: 24rem; margin: 0.75rem 0 0 auto; break-inside: avoid }
dl > div { display: flex; justify-content: space-between; gap: 1rem }
dt, strong { overflow-wrap: anywhere }
dt > span { font-weight: 500; color: var(--foreground) }
dd { flex: none; margin: 0; font-variant-numeric: tabular-nums }
.guessed { color: var(--tone) }
.cost { padding-top: 0.4rem; border-top: 1px solid var(--border); font-weight: 600 }
.total { padding-top: 0.4rem; border-top: 2px solid; font-size: 1.15rem; font-weight: 650 }
:is(.cost, .total) dt { font: inherit; color: inherit }
