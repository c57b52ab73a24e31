section { display: grid; grid-template-columns: repeat(3, 1fr); gap: 5px; align-content: space-between; }
.own { grid-template-columns: 1fr 1fr; }
button { padding-inline: 2px; min-width: 0; white-space: nowrap; }
.water :global(svg) { color: var(--water); fill: var(--water); }
.oil :global(svg) { color: var(--oil); fill: var(--oil); }
.sauce :global(svg) { color: var(--sauce); fill: var(--sauce); }

/* On a phone held sideways, only the top of the panel is sure to be in the window. */
@media (560px <= width <= 1000px) and (height <= 500px) {
  section { grid-template-columns: 1fr 1fr; }
  button:last-child { order: -1; grid-column: span 2; }
}
