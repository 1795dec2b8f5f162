.months { flex: 1; display: flex; min-height: 15rem; overflow-x: auto; }

.month {
  flex: 1 0 1.6rem;
  display: grid;
  grid-template: 1fr auto / minmax(0, 1fr);
  align-items: stretch;
  gap: 0.3rem;
  min-width: 0;
  max-width: 6rem;
  padding: 1.3rem 3px 0.3rem;
  border-radius: 5px;
  text-align: center;
  outline-offset: -2px;
  container-type: inline-size;
}

.month:hover { background: var(--muted); }
.month[aria-pressed="true"] { background: var(--selected); }
.pile { display: flex; flex-direction: column-reverse; contain: size; }
.pile span { flex: none; background: var(--fill); transition: height var(--glide); }
.pile b { align-self: center; font-size: 0.6rem; font-weight: 400; }
.passed-over .pile { opacity: 0.3; }
.name { font-size: 0.7rem; color: var(--muted-foreground); white-space: nowrap; }

@container (max-width: 1.55rem) {
  .pile b { display: none; }
}
