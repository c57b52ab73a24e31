section { display: grid; grid-column: span 2; grid-template-columns: 1fr 1fr; gap: 5px; align-content: start; }
label, .copied { display: flex; grid-column: 1 / -1; gap: 8px; align-items: center; white-space: nowrap; }
label { order: -1; }
.copied:not(:has(input)) { position: absolute; }
input { flex: 1; width: 100%; min-width: 0; }
button { padding-inline: 2px; min-width: 0; white-space: nowrap; }
