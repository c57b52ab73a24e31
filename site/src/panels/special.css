section { display: grid; grid-column: span 2; gap: 5px; align-content: start; }
label { display: flex; gap: 8px; align-items: center; }
input { flex: 1; width: 100%; min-width: 0; }
