.reconciliation {
  display: flex;
  justify-content: space-between;
  gap: 0.5rem 1rem;
  margin: 0;
  padding: 0.25rem 0.25rem 0.5rem;
}

div { position: relative; flex: auto; }
div + div { padding-left: min(3.25rem, 3.4vw); }
div:last-child { flex: none; }
dt { display: flex; align-items: center; gap: 0.4rem; font-weight: 600; color: var(--foreground); }
dt, .sum { white-space: nowrap; }
dd { margin: 0; }
.sum { font: clamp(1.25rem, 2.2vw, 2rem) / 1.25 var(--font-heading); }
.aside { color: var(--muted-foreground); font-size: 0.8rem; }

.sign {
  position: absolute;
  left: 0;
  top: 50%;
  translate: 0 -50%;
  font-size: 1.5rem;
  font-weight: 400;
  color: var(--muted-foreground);
}

.step-cash .sum { color: var(--success); }

/* On a narrow screen it's set out as a column of figures, with a rule above the answer. */
@media (max-width: 56rem) {
  .reconciliation { flex-direction: column; }
  div, div + div { display: grid; grid-template-columns: 1fr auto; padding-left: 1.5rem; }
  div:last-child { border-top: 1px solid var(--foreground); padding-top: 0.5rem; }
  .aside { grid-column: 1 / -1; }
  .sign { font-size: 1.2rem; }
}
