.counter-shadow { fill: #0b0706; opacity: 0.2; }
.grain { stroke: #39434c; stroke-opacity: 0.07; stroke-width: 0.14; }
.grain.pale { stroke: #fff; stroke-opacity: 0.16; }
.counter-lip { fill: none; stroke: #e4e9ec; stroke-width: 0.45; }
.back-shadow { fill: #1b232a; opacity: 0.25; }
.back-edge { fill: #717c86; stroke: #d5dbdf; stroke-width: 0.35; }

.spill path { fill-rule: evenodd; stroke-width: 0.2; }
.spill .shine { fill: none; stroke: #fff; stroke-opacity: 0.7; stroke-width: 0.28; }
.spill .deep { stroke: #fff; stroke-opacity: 0.16; }
.water .liquid { fill: #6ab8e8; fill-opacity: 0.4; stroke: #276a9c; stroke-opacity: 0.6; }
.water .deep { fill: #2f8fd6; fill-opacity: 0.24; }
.oil .liquid { fill: #ecc93e; fill-opacity: 0.52; stroke: #93700a; stroke-opacity: 0.7; }
.oil .deep { fill: #dca50b; fill-opacity: 0.42; }
.sauce .liquid { fill: #d2492a; fill-opacity: 0.8; stroke: #8d2412; }
.sauce .deep { fill: #a82614; fill-opacity: 0.7; }
.sauce .shine { stroke-opacity: 0.3; }

.towel-shadow { fill: #10161c; opacity: 0.28; }
.cloth { fill: #f0e9d8; stroke: #cfc5ad; stroke-width: 0.3; }
.stripe { stroke: #3f6ca6; stroke-width: 2.4; opacity: 0.85; }
.stripe.thin { stroke-width: 0.5; }
.crease { fill: none; stroke: #8a7c5c; stroke-opacity: 0.13; stroke-width: 1.3; stroke-linecap: round; }

.lid { stroke: #5e2a10; stroke-opacity: 0.4; stroke-width: 0.14; }
.handle, .handle-shadow { stroke: #2b2a2a; stroke-width: 1.4; stroke-linecap: round; }
.handle-shadow { opacity: 0.3; }
