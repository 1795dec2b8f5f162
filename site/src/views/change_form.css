.change {
  display: flex;
  flex-flow: row wrap;
  align-items: end;
  gap: 0.4rem 0.75rem;
  max-width: none;
  padding: 0.75rem 1rem;
  border-radius: 8px;
  background: var(--paper);
}

label { flex: 1 1 9rem; min-width: 0; }
small { flex-basis: 100%; }
button { align-self: end; }
