.forecast, .sight { --ink: #fff; --heat: #e8590c; pointer-events: none; }
.doomed { --ink: #ff6b5e; }
.dots { stroke: var(--ink); stroke-width: 0.8; stroke-linecap: round; }
.dots.edge { stroke: #1c252d; stroke-width: 1.2; opacity: 0.6; }
.landing circle { fill: #fff3; stroke: #1c252d; stroke-opacity: 0.7; stroke-width: 0.3; stroke-dasharray: 1.4 1; }
.landing path { stroke: var(--ink); stroke-width: 1.1; stroke-linecap: round; }

.halo { fill: none; stroke: #1c252d; stroke-opacity: 0.4; stroke-width: 0.25; }
.arrow { fill: #1c252d; }
.spin { fill: none; stroke: var(--heat); stroke-width: 0.8; stroke-linecap: round; }
.spin-head { fill: var(--heat); }
.band { fill: #fff2; stroke: #fff; stroke-width: 0.45; stroke-linejoin: round; }
.knob { fill: var(--heat); stroke: #fff; stroke-width: 0.4; }
