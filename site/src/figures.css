/* A figure that's too long for its share of a row pushes the next one down, and is never cut off. */
.figures {
  display: flex;
  flex-wrap: wrap;
  gap: 1px;
  overflow: hidden;
  border: 1px solid var(--border);
  border-radius: calc(var(--radius) * 1.5);
  background: var(--border);
}

.figures > div { flex: 1 1 20%; display: grid; align-content: start; gap: 2px; padding: 0.65rem 1.1rem; background: var(--card) }
.figures dt, .figures dd { margin: 0; font-size: 0.85rem; color: var(--muted-foreground) }

.figures dt + dd {
  font-size: clamp(1.15rem, 4.5vw, 1.8rem);
  font-weight: 650;
  font-variant-numeric: tabular-nums;
  line-height: 1.2;
  color: var(--tone, var(--foreground));
}

.figures > .total { --tone: white; background: var(--blueprint) }
.figures > .total :is(dt, dd + dd) { color: #cfdff3 }

.due { display: inline-flex; flex-wrap: wrap; align-items: baseline; column-gap: 0.5rem }
.due small { font-weight: 600; font-size: inherit }
.due .soon { color: light-dark(#935500, #f7bd5a) }
.due .late { color: light-dark(#b42318, #ff9a8f) }

@media screen and (width > 44rem) {
  .figures > :nth-child(1) { flex: 1.5 1 30% }
  .figures > :nth-child(2) { flex: 1.2 1 24% }
}

/* The total stays in view while quotes are chosen further down. */
@media screen and (min-width: 44rem) and (min-height: 44rem) {
  .figures { position: sticky; top: var(--look-bars); z-index: 5; box-shadow: 0 0 0 0.5rem var(--background) }
}

@media (max-width: 44rem) {
  .figures > div { flex-basis: 40%; padding: 0.7rem 0.8rem }
}

@media print {
  .figures > div { flex-basis: 20% }
  .figures > .total { --tone: black; background: var(--card) }
  .figures > .total :is(dt, dd + dd) { color: var(--muted-foreground) }
}
