.strip { display: flex; flex-wrap: wrap; gap: 0.75rem 1.25rem }
.strip > button { display: grid; align-content: start; justify-items: start; gap: 0.2rem; width: auto; max-width: 100%; padding: 0 }
.strip small { color: var(--muted-foreground); overflow-wrap: anywhere }
.squares { display: flex; flex-wrap: wrap; gap: 2px }

.square {
  display: grid;
  place-items: center;
  width: 1.6rem;
  height: 1.6rem;
  border-radius: 3px;
  color: var(--tone);
  background: var(--tint);
}

.square :global(svg) { width: 0.9rem; height: 0.9rem }
.square:is(.gap, .overlap) { color: var(--on-fill); background: var(--fill) }

.mark { display: grid; place-items: center; width: 1.5rem; height: 1.5rem; border-radius: 50%; color: var(--muted-foreground) }
.mark :global(svg) { width: 0.85rem; height: 0.85rem; stroke-width: 2.5 }
.mark.hollow { border: 1.5px solid }
.mark.dash { opacity: 0.45 }
.mark.solid { color: var(--on-fill); background: var(--fill); print-color-adjust: exact }

.legend { display: flex; flex-wrap: wrap; gap: 0.5rem 1.5rem; margin: 0; padding: 0; font-size: 0.85rem; color: var(--muted-foreground) }
.legend > li { display: flex; align-items: center; gap: 0.4rem; margin: 0 }
