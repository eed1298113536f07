.choose { min-width: 6rem }
.choose[aria-pressed=true] { border-color: transparent; color: var(--primary-foreground); background: var(--primary) }
