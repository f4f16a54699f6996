.porch { display: grid; grid-template-columns: 1.1fr 1fr; min-height: 100dvh }
aside {
  display: grid;
  align-content: space-between;
  gap: 1.5rem;
  padding: clamp(1.25rem, 4vw, 3.5rem);
  background: linear-gradient(160deg, #8a2544, #4f1529);
  color: #fdf1ea;
}
.brand { display: flex; align-items: center; gap: 0.5rem }
blockquote {
  margin: 0;
  padding: 0;
  border: 0;
  color: inherit;
  font: italic clamp(1.1rem, 2.3vw, 2.1rem) / 1.5 var(--font-heading);
  white-space: pre-line;
}
main { align-self: center; justify-self: center; width: min(100%, 27rem); padding: 1.5rem }

@media (max-width: 48rem) {
  .porch { grid-template: auto 1fr / 1fr }
  main { align-self: start }
}
