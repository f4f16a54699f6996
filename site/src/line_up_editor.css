.line-up { display: grid; gap: 0.85rem; padding-top: 1.25rem; border-top: 1px solid var(--border) }
.send { justify-self: start; margin-top: 0.5rem; white-space: normal }
