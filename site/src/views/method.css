.method {
  display: grid;
  grid-template-columns: repeat(auto-fit, minmax(min(20rem, 100%), 1fr));
  gap: 1.25rem 3rem;
  padding: 1.25rem 1.2rem 0;
}

.method h2 { margin-bottom: 0.3rem; font-size: 1.15rem; }
p { font-size: 0.85rem; color: var(--muted-foreground); }
