.chart {
  display: block;
  width: 100%;
  font-size: 12px;
  user-select: none;
}

text {
  dominant-baseline: central;
  text-anchor: middle;
}

polyline {
  fill: none;
  stroke-linecap: round;
  stroke-linejoin: round;
}

.grid line { stroke: var(--rule-faint); }
.grid line.major { stroke: var(--rule); }
.grid text { fill: var(--muted-foreground); }
.grid .time { font-variant-numeric: tabular-nums; }
.grid .station { text-anchor: end; }
.grid .station.major { fill: var(--foreground); font-weight: 700; }

.train.fast { color: var(--fast); }
.train.stopping { color: var(--stopping); }
.train.late { color: var(--late); }
.train .booked { stroke: currentColor; stroke-width: 1.8; }
.train.late .booked { stroke-dasharray: 1 5; }
.train.faded .booked { opacity: 0.35; }
.train circle { fill: currentColor; }

.name,
.delay {
  fill: currentColor;
  font-weight: 700;
  paint-order: stroke;
  stroke: var(--paper);
  stroke-width: 4;
}

.gap-band { fill: var(--band); }
.late-line, .delay { color: var(--late); }
.late-line polyline { stroke: currentColor; stroke-width: 4; }
.late-line .flat { stroke: currentColor; stroke-linecap: round; stroke-width: 6.5; }

@media (760px <= width < 1050px) {
  .chart { font-size: 14px; }
}

@media (width < 760px) {
  .chart { font-size: 10.5px; }
  .name { font-size: 10px; letter-spacing: -0.05em; }
  .train .booked { stroke-width: 1.4; }
  .late-line polyline { stroke-width: 3; }
  .late-line .flat { stroke-width: 5; }
}
