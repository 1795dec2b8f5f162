.unsaved {
  position: sticky;
  top: -1rem;
  z-index: 5;
  flex: none;
  padding: 0.4rem 0.75rem;
  border: 1px solid var(--destructive);
  background: color-mix(in srgb, var(--destructive) 12%, var(--card));
  font-size: 0.82rem;
}

.link { font-size: inherit; text-decoration: underline; }
