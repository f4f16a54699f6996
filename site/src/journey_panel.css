.journey { display: grid; gap: 1.25rem }
.summary strong { color: var(--foreground) }
.stops { display: grid; margin: 0; padding: 0; list-style: none }
.stops li { position: relative; margin: 0 }

/* A thread joins each turn to the next. */
.stops li:not(:last-child) { padding-bottom: 1.1rem }
.stops li:not(:last-child)::before {
  content: "";
  position: absolute;
  inset-block: 2.2rem 0.2rem;
  inset-inline-start: calc(1rem - 1px);
  border-inline-start: 2px solid var(--border);
}
