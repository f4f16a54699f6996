.line-ups { display: grid; grid-template-columns: repeat(auto-fill, minmax(min(19rem, 100%), 1fr)); gap: 1rem }
.saved { display: flex; flex-direction: column; gap: 0.75rem; overflow-wrap: anywhere }
.saved > :is(h2, ol, .row) { margin: 0 }
.saved > ol { flex: 1 }
.chosen { flex: 1; min-width: 0; overflow-wrap: anywhere }
