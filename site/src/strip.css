svg { display: block; width: 100%; font-size: 12px; user-select: none; }
text { dominant-baseline: central; }

.level { stroke: #ffffff14; }
.station { fill: #9aa7b4; font-size: 10.5px; }
.station.giving-way { opacity: 0; }
.platform { fill: #3b4754; }
.platform.major { fill: #647384; }
.sleepers { stroke: #35404c; stroke-dasharray: 1.5 3.5; stroke-width: 9; }
.rail { fill: none; stroke: #6b7988; stroke-width: 2; }
.rail.double { stroke-width: 5; }
.core { stroke: var(--panel); stroke-width: 2; }
.crossover { stroke: #6b7988; stroke-width: 1.2; }
.crossover.set { stroke: #5ad9a8; stroke-width: 3; }
.signal { fill: #2f8f68; }
.signal.red { fill: #ff4d4d; filter: drop-shadow(0 0 3px #ff4d4d); }
.ring { fill: none; stroke: var(--strip-accent); stroke-width: 2.5; }

.unit.fast { color: var(--fast); }
.unit.stopping { color: var(--stopping); }
.unit.late { color: var(--late); }
.body { fill: currentColor; stroke: var(--panel); }
.joints { stroke: var(--panel); }
.beam { fill: #fff7d6; opacity: 0.16; }
.unit:not(.running, .too_close) .beam { opacity: 0; }

.unit text { fill: currentColor; paint-order: stroke; stroke: var(--panel); stroke-width: 3; }
.leader { stroke: currentColor; }
.name { font-weight: 700; }
.unit .state { fill: #fff; font-size: 10.5px; }

:is(.too_close, .head_on) .body { filter: drop-shadow(0 0 5px #ff4d4d); stroke: #ff4d4d; stroke-width: 2; }
:is(.too_close, .head_on) .state { fill: #ff8f8f; font-weight: 700; }
