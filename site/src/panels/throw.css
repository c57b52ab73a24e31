section { display: grid; gap: 4px; align-content: space-between; }
.dial { display: grid; grid-template-columns: 3.9rem 1fr 4.9rem; align-items: center; gap: 6px; }
input { width: 100%; min-width: 0; min-height: 0; height: 1.4rem; }
.reading { text-align: end; font-variant-numeric: tabular-nums; color: var(--muted-foreground); white-space: nowrap; }
.buttons { display: flex; gap: 5px; }
.buttons button { flex: 1; padding-inline: 4px; white-space: nowrap; }

/* A pull sets the other two, so on a phone the spin comes first, where it's in reach. */
@media (orientation: portrait) { .first-on-phone { order: -1; } }

/* On a phone held sideways, the panel is narrow, so each slider goes under its words. */
@media (560px <= width <= 1000px) and (height <= 500px) {
  .dial { grid-template-columns: auto auto; gap: 0; }
  .first-on-phone { order: -1; }
  input { grid-area: 2 / 1 / auto / span 2; }
}
