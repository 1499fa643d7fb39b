h2 {
  display: flex;
  align-items: center;
  gap: 0.4em;
  color: var(--yours);
}

h2 :global(svg) { flex: none; width: 1em; height: 1em; }
h2.right { color: var(--truth); }

.onward {
  display: flex;
  flex-wrap: wrap;
  align-items: center;
  justify-content: space-between;
  gap: 0.75rem 2rem;
}

dl {
  display: grid;
  grid-template-columns: auto auto;
  gap: 0.2rem 0.9rem;
  margin: 0;
}

dt, dd { margin: 0; font-size: inherit; font-weight: 600; }
dt.yours { color: var(--yours); }
dt.truth { color: var(--truth); }
