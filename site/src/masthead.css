.masthead {
  display: flex;
  flex-wrap: wrap;
  align-items: center;
  gap: 0.6rem 0.8rem;
  padding-bottom: 0.75rem;
  border-bottom: 1px solid var(--rule);
}

.title { flex: 1 1 14rem; }
h1 { color: var(--primary-text); font-size: 1.3rem; line-height: 1.15; }
.title p { color: var(--muted-foreground); font-size: 0.8rem; }
.masthead button { margin-left: 1rem; }

ul { display: grid; gap: 0.6rem; margin: 1rem 0; padding: 0; list-style: none; }

@media (width < 760px) {
  .masthead button { margin-left: 0; }
}
