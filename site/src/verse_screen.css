h1, .kept-price { overflow-wrap: anywhere }
.verse { display: grid; grid-template-columns: minmax(0, 1fr) minmax(0, 1.15fr); gap: 3rem; align-items: start }
.terms { display: grid; grid-template-columns: repeat(3, 1fr); margin: 0; text-align: center }
.terms dt { color: var(--muted-foreground); font-size: 0.85rem; font-weight: normal }
.terms dd { margin: 0; font: 600 1.15rem var(--font-heading) }

@media (max-width: 52rem) {
  .verse { grid-template-columns: minmax(0, 1fr); gap: 2rem }
}
