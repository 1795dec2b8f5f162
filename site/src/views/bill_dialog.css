.bill { width: 80rem; }

li b, li small { overflow-wrap: anywhere; }

.halves {
  display: grid;
  grid-template-columns: 20rem minmax(0, 1fr);
  align-items: start;
  gap: 1.5rem;
}

.history {
  max-height: max(16rem, 100dvh - 24rem);
  margin: 0;
  padding: 0 0.5rem 0 0;
  overflow-y: auto;
}

li {
  position: relative;
  display: grid;
  grid-template-columns: auto 1fr auto;
  align-items: center;
  gap: 0 0.6rem;
  margin: 0;
  padding-bottom: 0.7rem;
}

li small { grid-column: 2 / -1; font-size: 0.75rem; line-height: 1.3; }

li:not(:last-child)::before {
  content: "";
  position: absolute;
  inset: 1.2rem auto 0 0.32rem;
  width: 1px;
  background: var(--border);
}

li:last-child {
  position: sticky;
  bottom: 0;
  padding: 0.4rem 0 0;
  border-top: 1px solid var(--foreground);
  background: var(--popover);
}

@media (max-width: 60rem) {
  .halves { grid-template-columns: minmax(0, 1fr); }
  .history { max-height: none; }
}
