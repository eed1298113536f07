/* The button of a ButtonOrWords, which comes just before its words. */
@media print {
  :global(button):has(+ .paper-only) { display: none !important }
}
