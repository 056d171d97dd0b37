.receipt { display: grid; grid-template-columns: minmax(0, 1fr); gap: 0.75rem; outline: none; font-variant-numeric: tabular-nums; }

header { display: flex; flex-wrap: wrap; align-items: start; justify-content: space-between; gap: 0.25rem 0.5rem; }
hgroup { flex: 1 1 9rem; min-width: 0; }
h2 { margin: 0; font-size: 2rem; line-height: 1.1; }
hgroup p { margin: 0.2rem 0 0; color: var(--muted-foreground); font-size: 0.8125rem; overflow-wrap: anywhere; }
.verdict { display: grid; justify-items: end; gap: 0.25rem; padding-top: 0.3rem; }
.rival { margin: 0; color: var(--muted-foreground); font-size: 0.8125rem; }
.no-group { margin: 0; padding-block: 0.5rem; color: var(--muted-foreground); }

.payments { margin: 0; padding: 0.5rem 0; border-block: 1px dashed var(--input); list-style: none; }
.payments li { display: flex; align-items: baseline; gap: 0.5rem; margin: 0; padding-block: 0.2rem; }
.client { flex: 1; overflow: hidden; font-weight: 500; text-overflow: ellipsis; white-space: nowrap; display: block; text-align: start; cursor: pointer; }
.client :global(svg) { width: 0.8em; margin-inline-start: 0.4em; color: var(--muted-foreground); opacity: 0.55; }
.client:hover { text-decoration: underline; }
.payments small { color: var(--muted-foreground); font-size: 0.75rem; white-space: nowrap; }
.amount { min-width: 3.9rem; text-align: end; }

.sum { display: grid; grid-template-columns: 1fr; gap: 0.3rem; margin: 0; }
.sum div { display: flex; justify-content: space-between; gap: 1rem; }
.sum dt, .sum dd { margin: 0; color: inherit; font: inherit; }
.sum dt { min-width: 0; overflow-wrap: anywhere; }
.sum dd { white-space: nowrap; }
.sum .gap { color: var(--warning); font-weight: 600; }
.sum .total { margin-top: 0.2rem; padding-top: 0.5rem; border-top: 1px solid var(--foreground); font-weight: 700; }

footer { display: flex; flex-wrap: wrap; gap: 0.25rem; margin-top: 0.25rem; }
footer .ghost { padding-inline: 0.5rem; }
footer .end { min-width: 6.5rem; margin-inline-start: auto; }
