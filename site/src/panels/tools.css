section { display: grid; grid-template-columns: repeat(3, 1fr); gap: 5px; align-content: space-between; }
button { padding-inline: 2px; min-width: 0; white-space: nowrap; }
.water :global(svg) { color: var(--water); fill: var(--water); }
.oil :global(svg) { color: var(--oil); fill: var(--oil); }
.sauce :global(svg) { color: var(--sauce); fill: var(--sauce); }
