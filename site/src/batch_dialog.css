.batch { overflow-wrap: anywhere }
.previews { margin: 0; padding: 0; list-style: none }
.previews > li { display: grid; gap: 0.15rem; margin: 0; padding-block: 0.7rem; border-top: 1px solid var(--border) }
.previews small { color: var(--muted-foreground) }
.previews button { justify-self: start }
.heading { flex-wrap: nowrap; align-items: baseline }
.heading strong { font: 600 1.1rem var(--font-heading) }
.price { flex: none }
.order { display: flex; flex-wrap: wrap; gap: 0 0.9rem; margin: 0; padding: 0; list-style-position: inside }
.order li, .fault { margin: 0 }

/* The buttons stay in reach while a long batch scrolls. */
footer {
  position: sticky;
  bottom: -1.5rem;
  justify-content: end;
  margin-bottom: -1.5rem;
  padding-block: 0.75rem 1.5rem;
  border-top: 1px solid var(--border);
  background: var(--popover);
}
footer > :is(p, small) { flex-basis: 100%; margin: 0 }
