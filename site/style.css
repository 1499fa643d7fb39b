@import "stet/look";

/* The maroon of an old Mumbai local, on the buff paper of a control office's chart. */
@palette { color: #8a2432; gray: warm }

:root {
  --font-heading: "Iowan Old Style", Charter, Georgia, "Liberation Serif", serif;
  --desk: light-dark(#f1ebdd, #171513);
  --paper: light-dark(#fffcf3, #23201c);
  --rule: light-dark(#c9bb9a, #575043);
  --rule-faint: light-dark(#ebe2cb, #353029);
  --fast: light-dark(#c0283c, #ff8391);
  --stopping: light-dark(#1f62a8, #7db8f5);
  --late: light-dark(#221c14, #ffd257);
  --band: light-dark(#f5b81f55, #ffd2572e);
}

html, body { background: var(--desk); }
