.picture { --labels: 6.5rem; --bank: 12.5rem; padding: 0; overflow: hidden; }

.axis, .days { position: relative; }
.plot { position: absolute; inset: 0 var(--bank) 0 var(--labels); }

/* The axis keeps the same room for a scroll bar as the days do, so that their hours line up. */
.axis, .scroller { scrollbar-gutter: stable; scrollbar-width: thin; }
.axis { height: 2.25rem; overflow: hidden; border-bottom: 1px solid var(--border); color: var(--muted-foreground); font-size: 0.75rem; line-height: 2.25rem; }
.axis .plot { container-type: inline-size; }
.axis .plot > * { position: absolute; translate: -50%; white-space: nowrap; }
.axis strong { top: 50%; color: var(--foreground); line-height: 1.15; text-align: center; }
.axis .plot > strong { translate: -50% -50%; }
.axis small { display: block; color: var(--warning); font-size: inherit; }
.bank { position: absolute; right: 0; width: calc(var(--bank) - 0.75rem); }

.scroller { max-height: 37rem; overflow: hidden auto; }
.day { position: absolute; inset-inline: 0; padding-inline: 0.875rem; border-bottom: 1px solid color-mix(in srgb, var(--border) 50%, transparent); font-size: 0.8125rem; line-height: 36px; }
.day span { display: inline-block; width: 2.5em; color: var(--muted-foreground); }
.day.weekend { background: color-mix(in srgb, var(--foreground) 3.5%, transparent); }

.cutoff { position: absolute; inset-block: 0; border-left: 1.5px dashed var(--muted-foreground); }
svg[viewBox] { position: absolute; width: 100%; height: 100%; }
path { fill: none; stroke: var(--shade); stroke-width: 1.2; opacity: 0.3; vector-effect: non-scaling-stroke; transition: opacity 0.2s, stroke-width 0.2s; }
path.selected { stroke-width: 2; opacity: 0.95; }

.dot { display: inline-block; box-sizing: border-box; aspect-ratio: 1; border-radius: 50%; background: var(--shade); }
.plot .dot { position: absolute; translate: -50% -50%; outline: 1.5px solid var(--card); cursor: pointer; }
.plot .dot::after { content: ""; position: absolute; inset: -6px; }
.bundle.selected .dot { box-shadow: 0 0 0 5px color-mix(in srgb, var(--shade) 30%, transparent); }
.dot.refund { border-radius: 2px; rotate: 45deg; }
.dot.cash { border-radius: 2px; background: color-mix(in srgb, var(--muted-foreground) 35%, var(--card)); }
.dot.pending { border: 2px solid var(--muted-foreground); background: var(--card); }
.dot.overdue { min-width: 13px; border: 3px solid var(--destructive); background: var(--card); }

.deposit {
  position: absolute;
  right: 0.75rem;
  display: flex;
  align-items: center;
  justify-content: start;
  gap: 0.4rem;
  width: calc(var(--bank) - 0.75rem);
  height: 30px;
  min-height: 0;
  padding: 0 0.5rem 0 0.625rem;
  translate: 0 -50%;
  border: 1.5px solid var(--shade);
  border-radius: 8px;
  background: var(--card);
  font-size: 0.875rem;
  font-variant-numeric: tabular-nums;
  white-space: nowrap;
  cursor: pointer;
}

.deposit small { flex: 1; overflow: hidden; color: var(--muted-foreground); font-size: 0.75rem; text-align: start; text-overflow: ellipsis; }
.deposit :global(svg) { flex: none; margin-inline-start: auto; color: var(--shade); }
.deposit.inexact small { color: var(--warning); font-weight: 600; }
.deposit.unmatched { --shade: var(--muted-foreground); border-style: dashed; }
.deposit.confirmed, .deposit:hover { background: color-mix(in srgb, var(--shade) 13%, var(--card)); }
.deposit[aria-pressed="true"] { box-shadow: 0 0 0 4px color-mix(in srgb, var(--shade) 30%, transparent); }

.legend { display: flex; flex-wrap: wrap; gap: 0.25rem 1.1rem; margin: 0; padding: 0.625rem 0.875rem; border-top: 1px solid var(--border); color: var(--muted-foreground); font-size: 0.75rem; list-style: none; }
.legend li { display: flex; align-items: center; gap: 0.4rem; margin: 0; }
.legend .dot { width: 11px; }

@container (width > 26rem) {
  .axis .if-narrow { display: none; }
}

@container (width <= 26rem) {
  .axis .if-wide { display: none; }
}

@container (width <= 12rem) {
  .axis strong > span { display: none; }
}

@media (max-width: 56rem) {
  .scroller { max-height: 22rem; }
}

@media (max-width: 40rem) {
  .picture { --labels: 3.9rem; --bank: 7.4rem; }
  .day { padding-inline: 0.625rem; }
  .day span { display: none; }
  .plot .dot { scale: 0.8; }
}
