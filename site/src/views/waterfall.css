.waterfall { flex: 1; display: grid; grid-template-columns: repeat(11, minmax(0, 1fr)); }

.column {
  display: grid;
  grid-template: minmax(14rem, 1fr) 2.6rem / minmax(0, 1fr);
  gap: 0;
  align-items: stretch;
  padding: 1.5rem 0 0;
  border-radius: 6px;
  text-align: center;
}

.column:hover { background: var(--muted); }
.column[aria-pressed="true"] { background: color-mix(in srgb, var(--tone) 16%, transparent); }
.column[aria-pressed="true"] .name { color: var(--foreground); font-weight: 600; }
.plot { position: relative; border-bottom: 1px solid var(--input); }
.bar, .remaining, .figure, .plot::before { position: absolute; transition: all var(--glide); }

.bar {
  inset: auto 14% var(--low);
  height: max(var(--size), 1px);
  border-radius: 2px;
  background: var(--fill);
}

.remaining {
  inset: auto -14% 0 14%;
  height: var(--level);
  pointer-events: none;
  background: color-mix(in srgb, #47729c 9%, transparent);
}

.step-cash .remaining { display: none; }
.bar.zero { opacity: 0; }

.figure {
  inset: auto 0 calc(var(--low) + var(--size) + 2px);
  font-size: 0.85rem;
  font-weight: 600;
  white-space: nowrap;
}

.approved {
  position: absolute;
  inset: auto 14% 0.4rem;
  padding: 0.1rem 0;
  border: 1px solid var(--tone);
  border-radius: 1rem;
  background: var(--card);
  font-size: 0.75rem;
  font-weight: 600;
}

.name {
  padding: 0.4rem 0.2rem 0;
  font-size: 0.78rem;
  line-height: 1.2;
  color: var(--muted-foreground);
  white-space: normal;
}

/* This line carries each bar's level across to the next. */
.column:not(:last-child) .plot::before {
  content: "";
  inset: auto -14% var(--level) 14%;
  height: 1px;
  background: var(--input);
}

@media (max-width: 48rem) {
  .waterfall { grid-template-columns: minmax(0, 1fr); }
  .column { grid-template: 2.2rem / 5rem minmax(0, 1fr); padding: 0 3.9rem 0 0; text-align: left; }
  .name { order: -1; align-self: center; padding: 0 0.3rem; }
  .plot { border-bottom: 0; border-left: 1px solid var(--input); }
  .bar { inset: 14% auto 14% var(--low); width: max(var(--size), 1px); height: auto; }
  .remaining { inset: 14% auto -14% 0; width: var(--level); height: auto; }
  .approved { inset: 0.35rem auto auto 0.25rem; padding-inline: 0.4rem; }
  .figure { inset: 50% auto auto calc(var(--low) + var(--size) + 5px); translate: 0 -50%; }

  .column:not(:last-child) .plot::before {
    inset: 14% auto -14% var(--level);
    width: 1px;
    height: auto;
  }
}
