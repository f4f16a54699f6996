.publishers { display: grid; grid-template-columns: repeat(auto-fill, minmax(min(19rem, 100%), 1fr)); gap: 1rem }
.publisher { display: flex; flex-direction: column; gap: 0.5rem; overflow-wrap: anywhere }
