form { display: grid; gap: 0.45rem; }
.hint { color: var(--muted-foreground); font-size: 0.85rem; }

.choices {
  display: flex;
  flex-wrap: wrap;
  gap: 0.5rem;
}

select { width: auto; }
select[aria-label="Station"] { width: 9.5rem; }

button[aria-pressed] { border: 1px solid var(--input); background: var(--card); }

button[aria-pressed="true"] {
  background: var(--yours);
  border-color: var(--yours);
  color: var(--paper);
}

@media (width < 760px) {
  .choices { display: grid; grid-template-columns: 1fr 1fr; }
  .choices select { width: 100%; }
}
