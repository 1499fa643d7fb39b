/* A strip is a lit panel in either theme. */
figure {
  --panel: #19212b;
  display: grid;
  grid-row: span 3;
  grid-template: subgrid / minmax(0, 1fr);
  margin: 0;
  background: var(--panel);
  color: #e9eef3;
  color-scheme: dark;
}

header {
  display: flex;
  flex-wrap: wrap;
  align-items: center;
  justify-content: space-between;
  gap: 0 0.3rem;
  min-height: 2.9rem;
  padding: 0.4rem 0.7rem 0;
}

h3 { color: var(--strip-accent); font-size: 1rem; }
.so-far { --strip-accent: #e9eef3; grid-column: span 2; }
.yours { --strip-accent: var(--yours); }
.truth { --strip-accent: var(--truth); --panel: #131a22; }
.clock { font-size: 0.9rem; font-variant-numeric: tabular-nums; }
.clock.stopped { color: var(--strip-accent); }

figcaption {
  align-self: center;
  margin: 0;
  padding: 0.3rem 0.5rem 0.5rem;
  color: var(--strip-accent);
  font-size: 0.82rem;
  line-height: 1.2;
  text-align: center;
}


figcaption :global(svg) { display: inline; width: 1em; height: 1em; margin-right: 0.25em; vertical-align: -0.15em; }
