.unsaved {
  position: sticky;
  /* In a dialog, 0 would stick below its 1.5rem of padding, with text scrolling by in the gap. */
  top: -1rem;
  z-index: 5;
  flex: none;
  display: flex;
  flex-flow: row wrap;
  align-items: center;
  gap: 0.3rem 1rem;
  padding: 0.4rem 0.75rem;
  border: 1px solid var(--destructive);
  background: color-mix(in srgb, var(--destructive) 12%, var(--card));
  font-size: 0.82rem;
}

.link { font-size: inherit; text-decoration: underline; }
.small { background: var(--card); }
