.line-up { display: grid; gap: 0.85rem; padding-top: 1.25rem; border-top: 1px solid var(--border) }
.candidates { --gap: 0.5rem }
.candidates button { max-width: 100%; border-radius: 2rem; white-space: normal }
.send { justify-self: start; margin-top: 0.5rem; white-space: normal }
