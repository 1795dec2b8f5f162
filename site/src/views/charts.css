.charts {
  display: grid;
  grid-template-columns: repeat(4, minmax(0, 1fr));
  gap: 1rem 1.25rem;
  margin-inline: -0.4rem;
}

h3 {
  margin: 0 0.4rem 0.3rem;
  padding-bottom: 0.3rem;
  border-bottom: 1px solid var(--border);
  font-size: 0.72rem;
  letter-spacing: 0.07em;
  text-transform: uppercase;
  color: var(--muted-foreground);
}

.rows { max-height: 24rem; overflow-y: auto; }
.muted { padding: 0.4rem; }

.group {
  display: grid;
  grid-template-columns: minmax(0, 1fr) auto 3rem;
  gap: 0.1rem 0.3rem;
  width: 100%;
  padding: 0.2rem 0.4rem 0.35rem;
  border-radius: 5px;
  font-size: 0.85rem;
  text-align: left;
  outline-offset: -2px;
}

.group:hover { background: var(--muted); }
.group[aria-pressed="true"] { background: var(--selected); font-weight: 600; }
.name { overflow: hidden; text-overflow: ellipsis; white-space: nowrap; }
.rate { color: var(--muted-foreground); text-align: right; }

.track {
  grid-column: 1 / -1;
  display: flex;
  height: 0.55rem;
  overflow: hidden;
  border-radius: 2px;
}

.track span { background: var(--fill); transition: width var(--glide); }
.passed-over { color: var(--muted-foreground); }
.passed-over .track { opacity: 0.3; }

@media (max-width: 64rem) {
  .charts { grid-template-columns: repeat(2, minmax(0, 1fr)); }
}

@media (max-width: 36rem) {
  .charts { grid-template-columns: minmax(0, 1fr); }
}
