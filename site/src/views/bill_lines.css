.lines { max-height: max(16rem, 100dvh - 24rem); font-size: 0.82rem; }
.lines :global(td) { height: auto; padding: 0.25rem 0.4rem; }
.who { display: grid; line-height: 1.25; }
.who small { font-size: 0.72rem; }

.hit {
  padding: 0.2rem 0.35rem;
  border-radius: 4px;
  background: color-mix(in srgb, var(--tone) 22%, transparent);
}

.share {
  padding: 0.2rem 0.35rem;
  border: 1px dashed var(--primary-text);
  border-radius: 4px;
  background: var(--selected);
}

.lines :global(th button) { height: auto; min-height: 2.4rem; text-align: right; }
