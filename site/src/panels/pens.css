section { display: grid; grid-column: span 2; grid-template-columns: repeat(5, 1fr); gap: 5px; align-content: space-between; }
button { padding-inline: 2px; min-width: 0; white-space: nowrap; }
.primary { grid-column: span 2; }
.pen-peas :global(svg) { color: #8fd158; }
.pen-custard :global(svg) { color: #fadf8e; }
.pen-ravioli :global(svg) { color: #f08a6e; }
.pen-water :global(svg) { color: var(--water); fill: var(--water); }
.pen-oil :global(svg) { color: var(--oil); fill: var(--oil); }
.pen-sauce :global(svg) { color: var(--sauce); fill: var(--sauce); }

/* On a phone, these stand beside the counter. */
@media (orientation: portrait) {
  section { grid-template-columns: 1fr; }
  section, .primary { grid-column: auto; }
}

@media (560px <= width <= 1000px) and (height <= 500px) {
  section { grid-template-columns: 1fr 1fr; gap: 3px; }
  section, .primary { grid-column: auto; }
}
