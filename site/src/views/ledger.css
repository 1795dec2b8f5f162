.link { white-space: nowrap; }
.badge { margin-inline: 0.4rem 0; }
