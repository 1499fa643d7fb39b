button { margin-right: auto; color: var(--muted-foreground); }

/* It takes a row of its own, under the chart's title and key. */
.by-hand { order: 1; width: 100%; font-size: 0.85rem; }
code { overflow-wrap: anywhere; user-select: all; }
