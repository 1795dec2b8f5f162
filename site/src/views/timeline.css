.timeline { display: flex; align-items: center; gap: 0.75rem; }
button { flex: none; min-width: 5.3rem; }
input { flex: auto; width: 11rem; min-width: 0; }
.day { flex: none; min-width: 8.8em; white-space: nowrap; }
