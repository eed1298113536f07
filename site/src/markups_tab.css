.markups { max-width: 44rem }
.markups :global(ul) { gap: 0; margin: 0; padding: 0 }

/* The rows are ruled like a ledger's, whether or not the reader can move them. */
.markups :global(li) {
  display: flex;
  margin: 0;
  padding: 0;
  border: 0;
  border-top: 1px solid var(--border);
  border-radius: 0;
  background: var(--background);
  break-inside: avoid;
}

.line { display: flex; flex: 1; align-items: center; gap: 0.5rem; min-width: 0; padding-block: 0.5rem }
.line > :first-child { flex: 1; overflow-wrap: anywhere }
.amount { flex: none; min-width: 6rem; text-align: end; font-variant-numeric: tabular-nums }
.total { border-top: 2px solid; font-size: 1.15rem }

@media print {
  .markups :global(.sortable-handle) { display: none }
}
