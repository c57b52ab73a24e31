.stroke { stroke-linecap: round; opacity: 0.6; }
.stroke-water { stroke: var(--water); }
.stroke-oil { stroke: var(--oil); }
.stroke-sauce { stroke: var(--sauce); }
