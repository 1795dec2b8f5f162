.offer { display: flex; flex-wrap: wrap; align-items: center; gap: 0.4rem 0.75rem; margin-bottom: 0.4rem; }
.offer p { flex: 1 1 16rem; min-width: 0; }
p { font-size: 0.82rem; }
p, h2 { overflow-wrap: anywhere; }

.question { width: 36rem; }

.bills { max-height: max(8rem, 100dvh - 34rem); font-size: 0.85rem; }
.bills :global(:is(th, td)) { height: auto; padding: 0.4rem; }
.bills :global(td.wrap) { min-width: 6rem; overflow-wrap: anywhere; }

dl { display: flex; flex-wrap: wrap; gap: 0.5rem 2rem; padding: 0.75rem 1rem; border-radius: 8px; background: var(--paper); }
dt { font-size: 0.75rem; color: var(--muted-foreground); }
dd { margin: 0; font-size: 1.15rem; font-weight: 600; }
