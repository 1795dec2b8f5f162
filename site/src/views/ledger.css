.link { white-space: nowrap; }
