section { display: grid; grid-column: span 2; gap: 5px; align-content: start; }
label, .copied { display: flex; grid-column: 1 / -1; gap: 8px; align-items: center; white-space: nowrap; }
.copied:not(:has(input)) { position: absolute; }
input { flex: 1; width: 100%; min-width: 0; }
button { padding-inline: 2px; min-width: 0; white-space: nowrap; }

@media (560px <= width <= 1000px) and (height <= 500px) { section { grid-column: 3; } }
