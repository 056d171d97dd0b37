.schedules { width: min(46rem, 100vw - 1.5rem); max-width: none; }
form { max-width: none; }

.heat { display: grid; grid-template-columns: auto minmax(0, 1fr); align-items: center; gap: 2px 0.5rem; color: var(--muted-foreground); white-space: nowrap; }
.cells { display: flex; gap: 1px; height: 1.9rem; }
.cells span { flex: 1; border-radius: 2px; cursor: pointer; }
.cells .tried, .cells span:hover { z-index: 1; outline: 2px solid var(--foreground); }
.hours { position: relative; height: 1.2rem; }
.hours small { position: absolute; translate: -50%; }

.fields { display: flex; flex-wrap: wrap; gap: 0.75rem; }
.fields label { flex: 1 1 auto; }
.fits { margin: 0; }
