.note { display: flex; flex-wrap: wrap; gap: 0.5rem; padding: 0.625rem 0.75rem; border-radius: var(--radius); background: var(--warning-soft); }
.note p { flex-basis: 100%; margin: 0; }
.note button { border: 1px solid var(--input); background: var(--card); }
