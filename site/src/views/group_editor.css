.choices { max-height: min(22rem, 45dvh); overflow: auto; border-block: 1px solid var(--border); }
.choice { display: flex; align-items: center; gap: 0.75rem; padding: 0.3rem 0.5rem; font-variant-numeric: tabular-nums; }
.choice:has(:checked) { background: var(--selected); }
.who { flex: 1; }
.who small { display: block; color: var(--muted-foreground); }
.running { display: flex; flex-wrap: wrap; justify-content: space-between; gap: 0.5rem; margin: 0; font-weight: 600; }
.unusual { overflow-wrap: anywhere; }
