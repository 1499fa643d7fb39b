.skills { display: grid; gap: 0.2rem; margin-top: 1.25rem; }

.cards {
  display: grid;
  grid-template-columns: repeat(2, minmax(0, 1fr));
  gap: 1rem;
  margin-top: 0.7rem;
}

article {
  display: grid;
  grid-template: auto 1fr auto / 7rem minmax(0, 1fr);
  gap: 0.3rem 1rem;
  padding: 1rem;
  border: 1px solid var(--rule);
  border-radius: 12px;
  background: var(--paper);
}

h2 { font-size: 1.35rem; }
article h3 { font-size: 1.15rem; }
article svg { grid-row: span 3; align-self: center; width: 100%; overflow: visible; }
footer { display: flex; align-items: center; justify-content: space-between; gap: 0.5rem; }
.level { color: var(--muted-foreground); font-size: 0.85rem; }

path { fill: none; stroke-linecap: round; stroke-linejoin: round; stroke-width: 2; }
.rule { stroke: var(--rule); stroke-width: 1; }
.late { stroke: var(--late); stroke-width: 3; }
.fast { stroke: var(--fast); }
.stopping { stroke: var(--stopping); }
.double { stroke-width: 5; }
.core { stroke: var(--paper); }
.band { fill: var(--band); }
circle { fill: var(--paper); stroke: var(--truth); stroke-width: 2.5; }
text { fill: var(--muted-foreground); font-size: 11px; text-anchor: middle; }

.lamps { display: flex; gap: 1.4rem; margin: 0; padding: 0; font-size: 0.8rem; list-style: none; }
.lamps li { display: grid; gap: 0.2rem; margin: 0; color: var(--muted-foreground); }
.lamps span { display: flex; gap: 3px; }
.lamps i { width: 1.2rem; height: 0.4rem; border-radius: 1rem; background: var(--rule); transition: background 0.5s; }
.lamps i.lit { background: var(--primary-text); }
.lamps .mastered i.lit { background: var(--truth); }

.passed {
  display: flex;
  align-items: center;
  gap: 0.7rem;
  padding: 0.7rem 1rem;
  border-radius: 12px;
  background: var(--truth);
  color: var(--paper);
}

.passed :global(svg) { flex: none; width: 1.6rem; height: 1.6rem; }

@media (width < 1000px) {
  .lamps { gap: 0.5rem; font-size: 0.75rem; }
  .lamps i { width: 0.7rem; }
}

@media (width < 760px) {
  .cards { grid-template-columns: minmax(0, 1fr); }
  .lamps { order: 1; justify-content: space-between; width: 100%; }
}
