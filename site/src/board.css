/* The columns are in proportion to the drawings in them, which keeps their stations level. */
.board {
  display: grid;
  grid-template-columns: minmax(0, 884fr) minmax(0, 160fr) minmax(0, 160fr);
  grid-template-rows: auto auto auto;
  overflow: hidden;
  border: 1px solid var(--rule);
  border-radius: 12px;
  background: var(--paper);
  box-shadow: 0 10px 28px -18px #3b2a1099;
}

@media (width >= 760px) {
  .four-tracks { grid-template-columns: minmax(0, 804fr) minmax(0, 200fr) minmax(0, 200fr); }
}

.paper { display: grid; grid-row: span 3; grid-template: subgrid / minmax(0, 1fr); }

header {
  display: flex;
  flex-wrap: wrap;
  align-items: center;
  justify-content: space-between;
  gap: 0.2rem 1rem;
  min-height: 2.9rem;
  padding: 0.4rem 1rem 0;
}

h3 { font-size: 1.05rem; }

.pointing { cursor: pointer; }

.legend {
  display: flex;
  flex-wrap: wrap;
  gap: 0.1rem 0.9rem;
  margin: 0;
  padding: 0;
  color: var(--muted-foreground);
  font-size: 0.78rem;
  list-style: none;
}

.legend li { display: flex; align-items: center; gap: 0.35rem; margin: 0; }
.legend li::before { content: ""; width: 1.1rem; border-top: var(--line); }
.fast { --line: 2px solid var(--fast); }
.stopping { --line: 2px solid var(--stopping); }
.slow-track { --line: 2px solid var(--muted-foreground); }
.fast-track { --line: 6px double var(--muted-foreground); }
.crossing::before { height: 6px; background: var(--single-then-double); }

.crossing {
  --ink: linear-gradient(var(--muted-foreground) 0 0);
  --single-then-double:
    var(--ink) left / 50% 2px no-repeat,
    var(--ink) right top / 50% 2px no-repeat,
    var(--ink) right bottom / 50% 2px no-repeat;
}

.late { --line: 4px solid var(--late); }
.booked { --line: 2px dotted var(--late); }
.band { --line: 10px solid var(--band); }
.as-read { --line: 3px dashed var(--yours); }
.knocked { --line: 2px dashed var(--muted-foreground); }

@media (width < 760px) {
  .board { grid-template: none / repeat(2, minmax(0, 1fr)); }
  .paper { grid-column: span 2; }

  /* The replay comes first, so that it doesn't play out of sight, and its controls stay next to it. */
  .answered .paper { order: 1; }
  .answered .paper > :global(.controls) { order: -1; padding-block: 0.5rem 0; }
}
