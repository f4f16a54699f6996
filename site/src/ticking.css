/* It stays in reach while a long list scrolls. */
.tick-bar { position: sticky; top: 3.25rem; z-index: 3; padding-block: 0.5rem; background: var(--background); --gap: 0.5rem }
.tick-bar > small { flex-basis: 100% }

/* This is big enough for a thumb, and sits above a row's link. */
.tick { position: relative; z-index: 1; display: grid; flex: none; place-content: center; place-items: center; grid-template-columns: 1fr; width: 2.75rem; height: 2.75rem; margin: 0; cursor: pointer }
.tick input { width: 1.2rem; height: 1.2rem; margin: 0 }
