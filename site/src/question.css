form { display: grid; gap: 0.45rem; }
.hint { color: var(--muted-foreground); font-size: 0.85rem; }

.choices {
  display: flex;
  flex-wrap: wrap;
  gap: 0.5rem;
}

select { width: auto; }
select[aria-label="Station"] { width: 9.5rem; }

.others { display: flex; flex-wrap: wrap; align-items: center; gap: 0.2rem; }
.others .hint { margin-right: auto; padding-right: 0.3rem; }
.others button { min-width: 2.1rem; min-height: 1.6rem; height: auto; padding: 0 0.25rem; font-size: 0.78rem; }

button[aria-pressed] { border: 1px solid var(--input); background: var(--card); }

button[aria-pressed="true"] {
  background: var(--yours);
  border-color: var(--yours);
  color: var(--paper);
}

@media (width < 760px) {
  .choices { display: grid; grid-template-columns: 1fr 1fr; }
  .choices select { width: 100%; }
  .others .hint { width: 100%; }
  .others button { flex: 1; min-width: 1.9rem; min-height: 2.2rem; padding: 0; }
}

.practising {
  color: var(--yours);
  font-size: 0.75rem;
  font-weight: 700;
  letter-spacing: 0.06em;
  text-transform: uppercase;
}
