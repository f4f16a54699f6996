/* The cards in a row share their height, so that their buttons line up. */
.offer { position: relative; display: grid; grid-row: span 3; grid-template-rows: subgrid; gap: 0.85rem; margin-bottom: 2rem }
.offer > div { margin: 0 }
.until { color: var(--muted-foreground); font-size: 0.85rem }
.decisions { align-self: start; --gap: 0.5rem }
.corner { position: absolute; inset-block-start: 1rem; inset-inline-start: 1rem }
