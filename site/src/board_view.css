.titled { display: flex; align-items: center }
.titled > :global(.verse-label) { min-width: 0 }
.indented { padding-inline-start: 2.75rem } /* as far as a tick would take it */

/* These sit above the row's link, so that the pointer can rest on one. */
.beads { position: relative; z-index: 1; display: flex; flex-wrap: wrap; align-items: center; gap: 0.25rem; width: max-content; max-width: 9rem }
.bead { width: 0.7rem; height: 0.7rem; border-radius: 1rem; background: var(--input) }
.bead.reading { width: 1.7rem; background: var(--primary) }
.bead.bought { width: 1.7rem; background: var(--sold) }
.bead.waiting { border: 1.5px solid var(--primary); background: none }

.legend { max-width: none; color: var(--muted-foreground); font-size: 0.85rem; text-align: center }
.legend > span { display: inline-flex; align-items: center; gap: 0.4rem; margin-inline: 0.75rem }
