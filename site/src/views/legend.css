.legend {
  display: flex;
  flex-wrap: wrap;
  gap: 0.2rem 1rem;
  margin: 0;
  padding: 0;
  font-size: 0.78rem;
  color: var(--muted-foreground);
}

li { display: flex; align-items: center; gap: 0.35rem; margin: 0; }
