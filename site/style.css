@import "stet/look";

/* The maroon of an old Mumbai local, on the buff paper of a control office's chart. */
@palette { color: #8a2432; gray: warm }

:root {
  --font-heading: "Iowan Old Style", Charter, Georgia, "Liberation Serif", serif;
  --desk: light-dark(#f1ebdd, #171513);
  --paper: light-dark(#fffcf3, #23201c);
  --rule: light-dark(#c9bb9a, #575043);
  --rule-faint: light-dark(#ebe2cb, #353029);
  --fast: light-dark(#c0283c, #ff8391);
  --stopping: light-dark(#1f62a8, #7db8f5);
  --late: light-dark(#221c14, #ffd257);
  --band: light-dark(#f5b81f55, #ffd2572e);
  --yours: light-dark(#6d3fc4, #c3a6ff);
  --truth: light-dark(#0b7a55, #5ad9a8);
}

html, body { background: var(--desk); }

main {
  display: grid;
  grid-template-columns: minmax(0, 1fr);
  gap: 0.9rem;
  max-width: 84rem;
  margin-inline: auto;
  padding: 0.9rem 1.75rem 3rem;
}

/* The question and the debrief take turns here, and its height keeps the chart from jumping. */
.desk {
  display: grid;
  grid-template-columns: minmax(0, 1fr) auto;
  align-items: center;
  gap: 0.75rem 2.5rem;
  min-height: 7.5rem;
}

main :is(h1, h2, h3, p) { margin: 0; }
main :is(h2, h3) { font-family: var(--font-heading); }

#desk > .alert { margin-bottom: 0.75rem; }
.just-for-practice { display: flex; align-items: center; justify-content: space-between; gap: 1rem; margin-bottom: 0.5rem; }
.just-for-practice p { display: flex; flex-wrap: wrap; align-items: center; gap: 0.1rem 0.6rem; }
.just-for-practice button { flex: none; }
.desk .words { display: grid; gap: 0.3rem; }
.desk h2 { font-size: 1.65rem; line-height: 1.2; outline: none; }

@media (width < 1000px) {
  .desk { grid-template-columns: minmax(0, 1fr); }
}

@media (width < 760px) {
  main { padding-inline: 0.6rem; }
  .desk h2 { font-size: 1.35rem; }
}
