.note-form > div { flex: 1 }
.note-form input { width: 100% }
.history > li { flex-wrap: nowrap; align-items: start }
.history p { overflow-wrap: anywhere }
.history small { white-space: normal }
.history q { font-style: italic }
.movement { display: grid; flex: none; text-align: end; font-variant-numeric: tabular-nums }
.movement small { color: var(--muted-foreground) }
