.journey { display: grid; gap: 1.25rem }
.summary strong { color: var(--foreground) }
.stops { display: grid; margin: 0; padding: 0; list-style: none }
.stops li { position: relative; margin: 0 }

/* A thread joins each turn to the next. */
.stops li:not(:last-child) { padding-bottom: 1.1rem }
.stops li:not(:last-child)::before {
  content: "";
  position: absolute;
  inset-block: 2.2rem 0.2rem;
  inset-inline-start: calc(1rem - 1px);
  border-inline-start: 2px solid var(--border);
}

.stop { display: flex; flex: 1; gap: 0.85rem; min-width: 0; overflow-wrap: anywhere }
.stop > div { display: grid; flex: 1; gap: 0.1rem }
.stop small { color: var(--muted-foreground) }
.stop q { margin-top: 0.25rem; font: italic 1.05rem / 1.4 var(--font-heading) }
.mark {
  display: grid;
  flex: none;
  place-items: center;
  width: 2rem;
  height: 2rem;
  border-radius: 50%;
  background: var(--muted);
  color: var(--muted-foreground);
}
.reading .mark { background: var(--primary); color: var(--primary-foreground) }
.bought .mark { background: var(--sold); color: var(--background) }
.waiting { align-items: center; padding-block: 0.15rem }
.waiting .mark { border: 1.5px dashed var(--input); background: none }
