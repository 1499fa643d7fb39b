.logbook { display: grid; grid-template-columns: minmax(0, 1fr); gap: 0.5rem; margin-top: 1.25rem; }
header { display: flex; align-items: baseline; gap: 1rem; }
header button { margin-left: auto; }
.result { color: var(--yours); font-weight: 600; }
.result.right { color: var(--truth); }
