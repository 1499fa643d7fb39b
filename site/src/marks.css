.mark, .knock-on { pointer-events: none; }
.pointed { color: var(--muted-foreground); }
.yours { color: var(--yours); }
.truth { color: var(--truth); }

text {
  dominant-baseline: central;
  font-weight: 700;
  text-anchor: middle;
}

polyline { fill: none; stroke-linecap: round; stroke-linejoin: round; }

.mark circle { fill: none; stroke: currentColor; stroke-width: 3; }
.mark line { stroke: currentColor; stroke-width: 1.5; }
.mark rect { fill: currentColor; }
.mark text { fill: var(--paper); font-size: 12px; }
.pointed polyline { opacity: 0.22; stroke: var(--yours); stroke-width: 9; }

.knock-on.fast { color: var(--fast); }
.knock-on.stopping { color: var(--stopping); }
.knock-on { --single: 1.6px; --rail: 1.2px; --dashes: 5 4; }
.knock-on :global(.stroke) { opacity: 0.8; }
.knock-on text { fill: currentColor; paint-order: stroke; stroke: var(--paper); stroke-width: 3; }

.rolling { --single: 2.6px; --rail: 2px; --dashes: 7 5; color: var(--yours); }

.cursor { pointer-events: none; }
.cursor line { opacity: 0.55; stroke: var(--primary-text); stroke-width: 1.5; }
.cursor circle { stroke: var(--paper); stroke-width: 1.5; }
.cursor .fast { fill: var(--fast); }
.cursor .stopping { fill: var(--stopping); }
.cursor .late { fill: var(--late); }
