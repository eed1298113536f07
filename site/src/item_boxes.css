/* Only the list of items scrolls, so the price and the buttons stay in view. */
.scope {
  display: grid;
  grid-template-columns: repeat(auto-fill, minmax(13rem, 1fr));
  gap: 1rem 1.5rem;
  max-height: max(9rem, 100dvh - 27rem);
  padding: 0.75rem;
  overflow-y: auto;
  border: 1px solid var(--border);
  border-radius: var(--radius);
}

.scope > div { display: grid; align-content: start; gap: 0.4rem }
.trade { padding-bottom: 0.4rem; border-bottom: 1px solid var(--border); font-weight: 600 }
.choice { display: flex; flex-wrap: wrap; align-items: center; gap: 0.2rem 0.5rem }
.choice label { flex: 1 1 8rem; font-weight: 400; overflow-wrap: anywhere }
.choice small { margin: 0 }
h3 small { font-weight: 400 }

@media (max-width: 44rem) {
  .scope { max-height: max(9rem, 100dvh - 31rem) }
}
