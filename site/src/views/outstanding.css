.lists { display: grid; grid-template-columns: 1fr 1fr; grid-template-rows: auto 1fr; align-items: start; gap: 1rem; }
.lists > * { min-width: 0; }
.pending { grid-area: 1 / 2 / span 2; }

.sheet { display: grid; grid-template-columns: minmax(0, 1fr); gap: 0.625rem; }
.sheet > button { justify-self: start; }
.sheet > p, h2, .guess { margin: 0; }
.list:empty { display: none; }

header { display: flex; align-items: baseline; justify-content: space-between; gap: 1rem; }
h2, header strong { font: 600 1.35rem var(--font-heading); }
.overdue:has(li) header { color: var(--destructive); }

.refunds { font-weight: 600; }
.sheet > .refunds { text-align: end; }

.list small { white-space: normal; }
.who { font-weight: 500; text-align: start; cursor: pointer; }
.who:hover { text-decoration: underline; }
.net { min-width: 4rem; font-variant-numeric: tabular-nums; text-align: end; }

@media (max-width: 56rem) {
  .lists { grid-template-columns: 1fr; }
  .pending { grid-area: auto; }
}
