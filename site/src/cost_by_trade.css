.row { --gap: 0 0.5rem }
strong { font-weight: 600 }
.shared strong { font-weight: 400 }
.cost-by-trade :global(tr:has(.cost) > *) { border-top: 2px solid var(--foreground); border-bottom: 0; font-weight: 600 }

/* On a phone the names give way, so that no figure has to be scrolled to. */
.cost-by-trade :global(:is(th, td):first-child) { min-width: 0 }
