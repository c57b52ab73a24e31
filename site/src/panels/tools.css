/* The first four tools go two to a row, and the other buttons go three to a row. */
section { display: grid; grid-template-columns: repeat(6, 1fr); gap: 5px; align-content: space-between; }
button { grid-column: span var(--span, 2); padding-inline: 2px; min-width: 0; white-space: nowrap; }
.skim, .fling, .sponge, .take_away { --span: 3; }
.own { grid-template-columns: 1fr 1fr; --span: 1; }
.water :global(svg) { color: var(--water); fill: var(--water); }
.oil :global(svg) { color: var(--oil); fill: var(--oil); }
.sauce :global(svg) { color: var(--sauce); fill: var(--sauce); }

/* On a phone held sideways, only the top of the panel is sure to be in the window. */
@media (560px <= width <= 1000px) and (height <= 500px) {
  section { grid-template-columns: 1fr 1fr; }
  button { grid-column: auto; }
  .take_away :global(svg) { display: none; }
  .start-over, section:not(.own) > .whip { order: -1; }
  .own > .start-over { grid-column: span 2; }
}
