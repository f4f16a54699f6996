.writing { display: grid; grid-template-columns: 1.15fr 1fr; gap: 3rem; align-items: start }
.fields { display: grid; grid-template-columns: repeat(auto-fit, minmax(9.5rem, 1fr)); gap: 1rem; align-items: start }
textarea { min-height: 11rem; font: 1.1rem / 1.6 var(--font-heading) }
hgroup { margin-top: 0.75rem }
aside { position: sticky; top: 5rem; display: grid; gap: 0.75rem; text-align: center }

@media (max-width: 52rem) {
  .writing { grid-template-columns: 1fr; gap: 2rem }
}
