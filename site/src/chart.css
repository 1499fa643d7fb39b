.chart {
  display: block;
  width: 100%;
  --core: 2px;
  font-size: 12px;
  user-select: none;
}

text {
  dominant-baseline: central;
  text-anchor: middle;
}

.grid line { stroke: var(--rule-faint); }
.grid line.major { stroke: var(--rule); }
.grid text { fill: var(--muted-foreground); }
.grid .time { font-variant-numeric: tabular-nums; }
.grid .station { text-anchor: end; }
.grid .station.major { fill: var(--foreground); font-weight: 700; }

.train.fast { color: var(--fast); }
.train.stopping { color: var(--stopping); }
.train.late { color: var(--late); }
.train { --single: 1.8px; --rail: 1.5px; }
.train.late { --dashes: 1 5; --double-dashes: 2 4; }
.train.faded :global(.stroke) { opacity: 0.35; }
.train circle { fill: currentColor; }

.name,
.delay {
  fill: currentColor;
  font-weight: 700;
  paint-order: stroke;
  stroke: var(--paper);
  stroke-width: 4;
}

.gap-band { fill: var(--band); }
.late-line, .delay { color: var(--late); }
.late-line { --single: 4px; --rail: 2.8px; }
.late-line .flat { stroke: currentColor; stroke-linecap: round; stroke-width: 6.5; }
.late-line .flat.double { stroke-linecap: butt; stroke-width: 10; }
.late-line .core { stroke: var(--paper); stroke-width: var(--core); }

@media (760px <= width < 1050px) {
  .chart { font-size: 14px; }
}

@media (width < 760px) {
  .chart { --core: 1.8px; font-size: 10.5px; }
  .name { font-size: 10px; letter-spacing: -0.05em; }
  .train { --single: 1.4px; --rail: 1.2px; }
  .late-line { --single: 3px; --rail: 2.1px; }
  .late-line .flat { stroke-width: 5; }
  .late-line .flat.double { stroke-width: 8; }
}
