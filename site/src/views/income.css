.halves { display: grid; grid-template-columns: repeat(auto-fit, minmax(min(20rem, 100%), 1fr)); gap: 1rem; }
.sheet { display: grid; grid-template-columns: minmax(0, 1fr); align-content: start; gap: 0.875rem; }
h2 { margin: 0; font-size: 1.35rem; }
.sheet p { margin: 0; font-size: 0.8125rem; }

dl { display: grid; grid-template-columns: 1fr; gap: 0.5rem; margin: 0; font-variant-numeric: tabular-nums; }
dl div { display: flex; justify-content: space-between; gap: 1rem; }
dt, dd { margin: 0; color: inherit; font: inherit; }
.total { padding-top: 0.6rem; border-top: 1px solid var(--foreground); font-weight: 700; }

.bar { display: flex; gap: 2px; height: 1.75rem; overflow: hidden; border-radius: 8px; }
.bar span { min-width: 3px; transition: flex-grow 0.3s; }
.swatch { display: inline-block; width: 0.7rem; height: 0.7rem; margin-inline-end: 0.5rem; border-radius: 3px; }

[data-place="banked"] { background: light-dark(#17807e, #5cc9c3); }
[data-place="matched"] { background: light-dark(#9fd3cf, #2c6663); }
[data-place="pending"] { background: var(--warning-mark); }
[data-place="overdue"] { background: var(--destructive); }
[data-place="cash"] { background: color-mix(in srgb, var(--muted-foreground) 40%, var(--card)); }
