.meter { display: flex; align-items: center; gap: 0.75rem; --tone: var(--primary) }
.track { flex: 1; height: 0.375rem; overflow: hidden; border-radius: 1rem; background: var(--border) }
.track > span { display: block; height: 100%; border-radius: inherit; background: var(--tone) }
.time-left { font-size: 0.85rem; font-weight: 500; white-space: nowrap }
.urgent { color: var(--urgent); --tone: var(--urgent) }
