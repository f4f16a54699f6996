.publishers { display: grid; grid-template-columns: repeat(auto-fill, minmax(min(19rem, 100%), 1fr)); gap: 1rem }
.publisher { display: flex; flex-direction: column; gap: 0.5rem; overflow-wrap: anywhere }
.publisher > * { margin: 0 }
.publisher > p { flex: 1 }
.heading { flex-wrap: nowrap; align-items: start }
.heading button { flex: none }
.record { display: grid; grid-template-columns: repeat(4, 1fr); gap: 0; margin: 0.5rem 0 0; padding-top: 0.75rem; border-top: 1px solid var(--border) }
.record dt { color: var(--muted-foreground); font-size: 0.8rem; font-weight: normal }
.record dd { margin: 0; font: 600 1.3rem var(--font-heading) }
