.logbook { display: grid; grid-template-columns: minmax(0, 1fr); gap: 0.5rem; margin-top: 1.25rem; }
header { display: flex; align-items: baseline; gap: 1rem; }
header button { margin-left: auto; }
.result { color: var(--yours); font-weight: 600; }
.result.right { color: var(--truth); }
h2 { font-size: 1.35rem; }

.entries {
  padding: 0.25rem 1.25rem 0.6rem;
  border: 1px solid var(--rule);
  border-radius: 12px;
  background: var(--paper);
}

.entries :global(tr) { --row-background: var(--paper); }
.entries :global(th) { background: var(--paper); }
