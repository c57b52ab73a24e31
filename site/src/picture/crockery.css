.peas { --glaze: #2a56a0; }
.custard { --glaze: #b2862c; --sauce: #8f1d46; }
.ravioli { --glaze: #25705a; --sauce: #c93a20; }

.china { stroke: #b4b0a6; stroke-width: 0.12; }
.band { fill: none; stroke: var(--glaze); stroke-width: 0.4; }
/* The pattern repeats only three times round, so that a fast spin is still easy to follow. */
.dashes { fill: none; stroke: var(--glaze); stroke-width: 0.6; stroke-linecap: round; stroke-dasharray: 3 1 0 1 0 7; }
.trail { fill: none; stroke: var(--sauce); stroke-linecap: round; stroke-linejoin: round; opacity: 0.75; }
.dab { fill: var(--sauce); }

.shard { fill: #e4e0d7; stroke: #17100d; stroke-width: 0.3; stroke-linejoin: round; animation: scatter 0.25s ease-out; }
@keyframes scatter { from { transform: translateX(-4px) scale(1.5); } }

/* The floor is farther away. */
.dropped > * { scale: 0.8; }
.crumbs { fill: none; stroke: #8c4f14; stroke-width: 0.26; stroke-linecap: round; stroke-dasharray: 0 0.7 0.1 1.1 0 0.5; opacity: 0.55; }
.lemon { fill: #fdf3a6; stroke: #f2cf1d; stroke-width: 0.32; stroke-linejoin: round; }
.herb { fill: #35802a; }
.pasta { fill: #f0cd78; stroke: #f0cd78; stroke-width: 0.6; stroke-linecap: round; stroke-dasharray: 0 1; }
.filling { fill: #f9e3a4; stroke: #d6a94c; stroke-width: 0.16; }
.custard-base { fill: #edbf55; stroke: #b86d17; stroke-width: 0.25; }
.custard-side { stroke: #fadf8e; stroke-width: 7; stroke-linecap: round; }
.glint { fill: none; stroke: #fff; stroke-opacity: 0.6; stroke-width: 0.35; stroke-linecap: round; }

@media (prefers-reduced-motion: reduce) { .shard { animation: none; } }
