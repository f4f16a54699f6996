.for-birthday { --hue: 45 }
.for-love { --hue: 10 }
.for-wedding { --hue: 310 }
.for-new_baby { --hue: 205 }
.for-thank_you { --hue: 345 }
.for-congratulations { --hue: 280 }
.for-get_well { --hue: 85 }
.for-sympathy { --hue: 160 }
.for-holidays { --hue: 245 }
.for-just_because { --hue: 125 }

.verse-card, .stamp {
  --ink: light-dark(oklch(45% 0.11 var(--hue)), oklch(82% 0.08 var(--hue)));
  --wash: light-dark(oklch(93% 0.035 var(--hue)), oklch(32% 0.04 var(--hue)));
}

.verse-card {
  display: flex;
  flex-direction: column;
  align-items: center;
  justify-content: center;
  gap: 0.9rem;
  min-height: 19rem;
  margin: 0;
  padding: 2rem 1.5rem;
  border: 0.6rem solid var(--wash);
  border-radius: 0.4rem;
  outline: 1px solid color-mix(in oklch, var(--ink) 30%, transparent);
  outline-offset: -0.95rem;
  background: var(--paper);
  box-shadow: 0 1px 2px #0002, 0 10px 24px -14px #0005;
  text-align: center;
  overflow-wrap: anywhere;
}

.occasion {
  display: grid;
  justify-items: center;
  gap: 0.4rem;
  color: var(--ink);
  font-size: 0.72rem;
  letter-spacing: 0.16em;
  text-transform: uppercase;
}
.occasion :global(svg) { width: 1.7rem; height: 1.7rem; stroke-width: 1.4 }
h2 { margin: 0.25rem 0 0; color: var(--ink); font-size: 1.6rem }
blockquote {
  margin: 0;
  padding: 0;
  border: 0;
  color: var(--foreground);
  font: 1.15rem / 1.6 var(--font-heading);
  white-space: pre-wrap;
}

/* The card centers the block, which is only as wide as its longest line. */
blockquote.indented { text-align: start }
figcaption { color: var(--muted-foreground); font: italic 0.95rem var(--font-heading) }

.stamp {
  display: inline-grid;
  flex: none;
  place-items: center;
  width: 2.25rem;
  height: 2.25rem;
  border-radius: 0.4rem;
  background: var(--wash);
  color: var(--ink);
}

.verse-label { display: flex; align-items: center; gap: 0.75rem; padding-block: 0.3rem }
.verse-label :global(.row-link) { font: 600 1.1rem var(--font-heading); text-align: start }
