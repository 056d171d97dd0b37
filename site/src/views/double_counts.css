.double-count { display: flex; flex-wrap: wrap; align-items: center; gap: 0.5rem 1rem; margin: 0; }
.double-count p { flex: 1 1 20rem; min-width: 0; margin: 0; overflow-wrap: anywhere; }
.double-count button { border: 1px solid var(--input); background: var(--card); }
