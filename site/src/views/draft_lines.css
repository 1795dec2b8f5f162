.totals { display: flex; flex-wrap: wrap; gap: 0.4rem 2rem; }
.totals div:last-child { margin-inline-start: auto; text-align: end; }
dt { font-size: 0.78rem; color: var(--muted-foreground); }
dd { margin: 0; font: 400 1.3rem / 1.25 var(--font-heading); }
.ticks { font-size: 0.85rem; }

.lines { font-size: 0.82rem; }
.lines :global(td.numeric) { min-width: min-content; overflow-wrap: normal; }
.tick { display: flex; align-items: center; gap: 0.6rem; font-size: inherit; font-weight: 400; }
.tick input { flex: none; margin: 0; }
.who { display: grid; line-height: 1.25; white-space: normal; }
.who small { font-size: 0.72rem; }

@media (min-width: 48rem) {
  .lines { max-height: max(14rem, 100dvh - 28rem); }
  .lines :global(td) { height: auto; padding-block: 0.25rem; }
}
