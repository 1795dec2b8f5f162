.lens {
  display: flex;
  align-items: center;
  gap: 0.6rem;
  padding: 0.45rem 0.9rem;
  border-radius: 2rem;
  background: var(--secondary);
  color: var(--muted-foreground);
  font-weight: 600;
  cursor: pointer;
}

.lens input { margin: 0; background-color: var(--primary); }
.on { color: var(--foreground); }
.heat-map :global(td) { height: auto; padding-block: 2px; border: 0; }
.heat-map :global(td:has(.heat)) { width: 12%; padding-inline: 2px; }
.heat-map :global(th button) { height: auto; min-height: 2.6rem; text-align: right; }

.heat {
  display: block;
  padding: 0.35rem 0.6rem;
  border-radius: 4px;
  background: color-mix(in srgb, var(--tone) calc(4% + var(--heat) * 0.56), transparent);
  transition: background var(--glide);
}

.passed-over { opacity: 0.5; }

.person {
  display: flex;
  align-items: center;
  gap: 0.5rem;
  padding-right: 0.7rem;
  border-radius: 1rem;
  white-space: nowrap;
}

.person:hover { background: var(--secondary); }
.person[aria-pressed="true"] { background: var(--selected); font-weight: 600; }

@media (max-width: 48rem) {
  .heat-map { font-size: 0.78rem; }
  .person > :global([aria-hidden]) { display: none; }
}
