h2 {
  display: flex;
  align-items: center;
  gap: 0.4em;
  color: var(--yours);
}

h2 :global(svg) { flex: none; width: 1em; height: 1em; }
h2.right { color: var(--truth); }

.onward { display: grid; justify-items: end; gap: 0.4rem; }

@media (width < 1000px) {
  .onward { display: flex; align-items: center; justify-content: space-between; }
}
