.masthead {
  display: flex;
  flex-wrap: wrap;
  align-items: center;
  justify-content: space-between;
  gap: 0.5rem 1rem;
  padding: 0.8rem var(--gutter);
  background: var(--navy);
  color: #fff;
}

.masthead hgroup { display: flex; flex-flow: row wrap; align-items: baseline; gap: 0 1rem; }
.masthead h1 { font-size: 1.7rem; font-weight: 400; }
.masthead em { color: #e8c572; }
.masthead p { color: #b9c6d3; overflow-wrap: anywhere; }
.masthead :global(button) { background: #ffffff1a; color: #fff; }
.masthead :global(button:hover) { background: #ffffff33; }
