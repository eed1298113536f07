.trade {
  min-width: 0;
  margin: 0;
  padding: 0 0.9rem;
  overflow: hidden;
  break-inside: avoid;
}

.coverage-grid { --chosen: color-mix(in oklab, var(--primary) 7%, transparent) }
.coverage-grid :global(table) { table-layout: fixed; width: 100% }
.coverage-grid :global(tbody tr:last-child > *) { border-bottom: 0 }

.trade-heading, .quote { padding-block: 0.65rem; vertical-align: top; white-space: normal; box-shadow: inset 0 -1px var(--border) }
th.trade-heading { width: 29rem }
.trade-title { display: flex; flex-wrap: wrap; align-items: baseline; justify-content: space-between; column-gap: 1rem }
.trade-name, .subtotal { font-size: 1.1rem; font-weight: 650; color: var(--foreground); overflow-wrap: anywhere }
.subtotal { margin-inline-start: auto; font-variant-numeric: tabular-nums }
.trade-title > small { width: 100%; font-size: 0.85rem; font-weight: 400; text-align: end; color: var(--tone, var(--muted-foreground)) }
.above { display: none; margin: 0; padding-block: 0.65rem; border-bottom: 1px solid var(--border); break-after: avoid }

/* A quote's column. The height of 1px lets the div fill the cell. */
th.quote { width: 9.25rem; height: 1px; padding-inline: 0.4rem; text-align: center }
th.quote > div { display: flex; flex-direction: column; align-items: center; height: 100% }
th.quote strong { font-size: 1rem; font-variant-numeric: tabular-nums }
th.quote small { max-width: 100%; font-weight: 400; color: var(--muted-foreground); overflow-wrap: anywhere }
th.chosen { box-shadow: inset 0 3px var(--primary), inset 0 -1px var(--border) }
th.chosen strong, .company { color: var(--foreground) }
.company { height: auto; font-weight: 600; white-space: normal; overflow-wrap: anywhere; text-decoration: none }
button.company:hover { text-decoration: underline }
.notes { overflow: hidden; font-style: italic; white-space: nowrap; text-overflow: ellipsis }
.choice { display: grid; justify-items: center; gap: 0.3rem; margin-top: auto; padding-top: 0.35rem }

.mark-cell { display: grid; place-items: center }
th.quote, .coverage-grid :global(td:is(:has(.mark-cell), :last-child)) { border-inline-start: 1px solid var(--border) }
th.chosen, .coverage-grid :global(td:has(.chosen)) { background-image: linear-gradient(var(--chosen) 0 0) }

/* An item's row */
.item-name { overflow-wrap: anywhere }
.item-name.open { font-weight: 600; color: var(--tone) }
.coverage-grid :global(tr:has(.open.gap)) { --row-background: var(--gap-row) }
.coverage-grid :global(tr:has(.open.overlap)) { --row-background: var(--overlap-row) }
.item { display: grid; grid-template-columns: 1fr 7.75rem 7.5rem; align-items: center; justify-items: start; gap: 0.2rem 0.5rem }
.remedies { display: grid; justify-self: end; justify-items: end; gap: 0.2rem }
.guess { font-weight: 600; font-variant-numeric: tabular-nums; color: var(--tone) }

/* The first column is too narrow here for a large subtotal, and on paper it may be shrunk too. */
@media (max-width: 60rem), print {
  .above { display: block }
  .beside { display: none }
  th.trade-heading { width: 9rem }
  th.quote { width: 7.5rem }
  .item { grid-template-columns: 1fr; padding-block: 0.25rem }
  .remedies { justify-self: start; justify-items: start }
}

/* Paper can't be scrolled, so a trade with more than four quotes is shrunk to fit. */
@media print {
  .coverage-grid { zoom: min(1, 5.25 / (var(--quotes) + 1.25)) }
  .remedies > .small { display: none }
}

/* A printed heading has to be short, or it won't repeat on each sheet. printing.stet says why. */
@media print {
  .coverage-grid :global(tr) { break-inside: avoid }
  th.quote small { font-size: 0.7rem; line-height: 1.2 }
  .long-name .company { font-size: 0.55rem; line-height: 1.1 }
  .also-in { display: -webkit-box; overflow: hidden; -webkit-box-orient: vertical; -webkit-line-clamp: 2 }
  .footnote { padding-block: 0.4rem; border-top: 1px solid var(--border); break-inside: avoid }
}
