.link { white-space: nowrap; }
.badge { margin-inline: 0.4rem 0; }

/* An approver's name can head a column of amounts. */
.panel :global(th.numeric button) { height: auto; min-height: 2rem; }
.panel :global(th.numeric span) { width: max-content; max-width: 14rem; white-space: normal; overflow-wrap: anywhere; }
