.candidates { --gap: 0.5rem }
.candidates button { max-width: 100%; border-radius: 2rem; white-space: normal }
