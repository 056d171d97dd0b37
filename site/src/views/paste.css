.paste { display: grid; gap: 1rem; max-width: none; }
.paste-boxes { display: grid; grid-template-columns: repeat(auto-fit, minmax(min(20rem, 100%), 1fr)); gap: 1rem; }
.paste-end { display: flex; flex-wrap: wrap; align-items: end; gap: 0.75rem 1rem; }
.paste-end > small { max-width: 16rem; }
.paste-end > .row { margin-inline-start: auto; }
.date-order { display: flex; flex-wrap: wrap; align-items: center; justify-content: space-between; }

.understood { color: var(--muted-foreground); font-size: 0.875rem; }
.understood strong { display: block; color: var(--foreground); font-size: 1rem; }
.understood span { margin-inline-end: 0.3em; }

.lookalikes { padding: 0.625rem 0.75rem; border-radius: var(--radius); background: var(--warning-soft); font-size: 0.875rem; }
.lookalikes p { margin: 0; }
.lookalikes ul { max-height: 8rem; overflow-y: auto; margin: 0.25rem 0 0; padding: 0; list-style: none; }
