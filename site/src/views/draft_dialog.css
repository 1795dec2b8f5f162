.draft {
  --background: var(--popover);
  width: 56rem;
  max-width: calc(100vw - 1.5rem);
  max-height: calc(100dvh - 1.5rem);
}

header { display: flex; flex-wrap: nowrap; align-items: start; justify-content: space-between; gap: 1rem; }
hgroup { min-width: 0; }

.terms {
  display: flex;
  flex-flow: row wrap;
  align-items: end;
  gap: 0.4rem 0.75rem;
  max-width: none;
  padding: 0.75rem 1rem;
  border-radius: 8px;
  background: var(--paper);
}

label { flex: 1 1 8rem; min-width: 0; }
small { flex-basis: 100%; }
.primary { align-self: end; }
