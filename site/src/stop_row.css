.stop { display: flex; flex: 1; gap: 0.85rem; min-width: 0; overflow-wrap: anywhere }
.stop > div { display: grid; flex: 1; gap: 0.1rem }
.stop small { color: var(--muted-foreground) }
.stop q { margin-top: 0.25rem; font: italic 1.05rem / 1.4 var(--font-heading) }
.mark {
  display: grid;
  flex: none;
  place-items: center;
  width: 2rem;
  height: 2rem;
  border-radius: 50%;
  background: var(--muted);
  color: var(--muted-foreground);
}
.reading .mark { background: var(--primary); color: var(--primary-foreground) }
.bought .mark { background: var(--sold); color: var(--background) }
.waiting { align-items: center; padding-block: 0.15rem }
.waiting .mark { border: 1.5px dashed var(--input); background: none }
