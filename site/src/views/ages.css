.stages { display: grid; grid-template-columns: repeat(2, minmax(0, 1fr)); gap: 1.25rem 2.5rem; }
.stages > div { display: flex; flex-direction: column; gap: 0.4rem; }

h3 {
  display: flex;
  justify-content: space-between;
  margin: 0;
  padding-bottom: 0.3rem;
  border-bottom: 1px solid var(--border);
  font-size: 0.72rem;
  letter-spacing: 0.07em;
  text-transform: uppercase;
  color: var(--muted-foreground);
}

.bands { display: grid; grid-template-columns: auto minmax(0, 1fr) auto; margin-inline: -0.4rem; }

.band {
  grid-column: 1 / -1;
  display: grid;
  grid-template-columns: subgrid;
  align-items: center;
  gap: 0.75rem;
  padding: 0.4rem;
  border-radius: 5px;
  font-size: 0.85rem;
  text-align: left;
  outline-offset: -2px;
}

.band:hover { background: var(--muted); }
.band[aria-pressed="true"] { background: var(--selected); font-weight: 600; }
.band b { text-align: right; }
.track { display: flex; height: 0.9rem; }
.track span { border-radius: 2px; background: var(--fill); transition: width var(--glide); }
.passed-over { color: var(--muted-foreground); }
.passed-over .track { opacity: 0.3; }

.waiting { font-size: 0.85rem; }
.waiting :global(:is(th, td)) { height: auto; padding: 0.3rem 0.4rem; }
.waiting :global(td.wrap) { min-width: 6rem; }
.matter { display: grid; line-height: 1.25; overflow-wrap: anywhere; }
.matter small { font-size: 0.75rem; }
.why { font-size: 0.82rem; }
.link { white-space: nowrap; }

@media (max-width: 60rem) {
  .stages { grid-template-columns: minmax(0, 1fr); }
}
