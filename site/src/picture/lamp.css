.lamp { pointer-events: none; }
/* A dark line lies on a pale one. They're over 9 to 1 apart, so one is 3 to 1 from any ground. */
.casing { fill: none; stroke: #fffaf0; stroke-width: 0.9; }
.ring { fill: none; stroke: #5c1a03; stroke-width: 0.8; stroke-dasharray: 0.6 0.4; }
.filled .casing { stroke: #eafff0; stroke-width: 1.5; }
.filled .ring { stroke: #06421a; stroke-width: 0.7; stroke-dasharray: none; }
