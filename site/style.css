@import "stet/look";

/* Blueprint blue. Red, amber and violet are kept for gaps, overlaps and guesswork. */
@palette { color: #1d4e89; gray: cool }

:root { --radius: 6px }

/* A name, with its details in small type under it. */
.titled { display: grid; min-width: 0 }
.titled > strong, .titled > a { font-weight: 600 }
.titled > small { color: var(--muted-foreground) }

.columns.top { align-items: start }
.short-form { max-width: 28rem }

/* Signing in */
.outside { padding-top: 12vh }
.sign-in { width: 100%; max-width: 24rem; margin-inline: auto }
.signed-out { visibility: hidden }
.sign-in-again { width: 26rem; border: 0; background: none; box-shadow: none }
.sign-in-again[open] { display: grid; gap: 1rem }
.sign-in-again > .row { order: -1 }
.sign-in-again::backdrop { background: var(--background) }
fieldset[name=code] { display: contents }
