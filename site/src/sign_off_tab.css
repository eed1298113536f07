.sign-off { display: grid; grid-template-columns: minmax(0, 1fr) 21rem; align-items: start; gap: 1.5rem 2.5rem }
.sign-off > aside { grid-area: 1 / 2 }
h2 { font-size: 1.1rem }

.checklist { display: grid; gap: 0.5rem; margin: 0; padding: 0 }
.checklist > li { display: flex; gap: 0.5rem; margin: 0; overflow-wrap: anywhere }
.checklist :global(svg) { flex: none; margin-top: 0.15rem; color: var(--tone) }

.signature { display: grid; gap: 0.35rem; padding-top: 0.75rem; overflow-wrap: anywhere }
.signature strong { padding-bottom: 0.2rem; border-bottom: 1px solid; font: italic 500 1.7rem/1.2 Georgia, serif; color: var(--primary-text) }
.signature small { color: var(--muted-foreground) }
.signature.blank { padding: 1.5rem 0 0.3rem; border-bottom: 1px dashed; color: var(--muted-foreground) }

@media (max-width: 60rem), print {
  .sign-off { grid-template-columns: minmax(0, 1fr) }
  .sign-off > aside { grid-area: auto }
}
