.top {
  position: sticky;
  top: 0;
  z-index: 5;
  display: grid;
  grid-template-columns: minmax(0, 1fr);
  gap: 0.4rem;
  padding: 0.4rem var(--gutter);
  border-bottom: 1px solid var(--border);
  background: var(--card);
}

.toolbar { display: flex; align-items: center; gap: 0.25rem 1.5rem; }

.choices {
  flex: 1;
  display: flex;
  flex-wrap: wrap;
  align-items: center;
  gap: 0.4rem;
  min-height: 2rem;
  outline: none;
}

.choice {
  border-color: transparent;
  border-radius: 1rem;
  background: var(--selected);
  box-shadow: none;
  font-weight: 600;
}

.kind { font-weight: 400; color: var(--muted-foreground); }

@media (max-width: 48rem) {
  .toolbar { flex-direction: column; align-items: stretch; font-size: 0.8rem; }
  .choices { flex-wrap: nowrap; overflow-x: auto; }
  .choices button { flex: none; }
}
