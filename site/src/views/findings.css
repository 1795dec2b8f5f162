.findings { display: grid; gap: 0.4rem; outline: none; }

.finding {
  display: grid;
  grid-template-columns: minmax(0, 1fr) auto;
  align-items: center;
  gap: 0.5rem;
  min-height: 3.2rem;
  padding: 0.3rem 0.5rem 0.3rem 0.75rem;
  border-left: 4px solid var(--tone);
  border-radius: 3px;
  background: color-mix(in srgb, var(--tone) 7%, transparent);
  font-size: 0.85rem;
  line-height: 1.35;
  text-align: left;
  white-space: normal;
  overflow-wrap: anywhere;
}

.finding:hover { background: color-mix(in srgb, var(--tone) 16%, transparent); }
