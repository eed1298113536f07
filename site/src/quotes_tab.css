/* On a phone's card, notes get the whole width, so that few of their lines have to wrap. */
:global(td):has(.remark) { flex-basis: 100% }
