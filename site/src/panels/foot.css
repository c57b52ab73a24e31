section { display: flex; gap: 10px; align-items: center; }
section > div { flex: 1; align-self: stretch; min-width: 0; }
svg { width: 40%; max-width: 116px; flex: none; overflow: visible; }
.outline { fill: #ffffff08; stroke: #ffffff24; stroke-width: 0.2; }

.steel { color: var(--steel); }
.water { color: var(--water); }
.oil { color: var(--oil); }
.sauce { color: var(--sauce); }
.towel { color: var(--towel); }
.foot-point { fill: currentColor; }
.foot-point path { stroke: currentColor; stroke-width: 0.35; stroke-linecap: round; }

dl { display: grid; grid-template-columns: auto 1fr; gap: 0 6px; margin: 2px 0 4px; line-height: 1.4; }
dt { color: var(--muted-foreground); }
dd { margin: 0; text-align: end; font-variant-numeric: tabular-nums; white-space: nowrap; }
ul { display: flex; flex-wrap: wrap; gap: 0 8px; height: 2.5em; overflow: hidden; margin: 0; padding: 0; list-style: none; font-size: 11.5px; line-height: 1.25; }
li { margin: 0; }
.upright { rotate: -90deg; }
