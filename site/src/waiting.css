.lock { display: contents }

/* A row that can be dragged isn't a control that a fieldset can disable. */
.lock:disabled :global(li) { pointer-events: none }

/* This stays in sight while a long dialog scrolls. */
.too-late { position: sticky; top: 0; z-index: 1; margin: 0 }
.too-late:empty { position: absolute }
.too-late > p { margin: 0 0 1rem }
