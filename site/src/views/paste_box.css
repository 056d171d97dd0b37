.paste-box {
  display: grid;
  grid-template-columns: minmax(0, 1fr);
  align-content: start;
  gap: 0.75rem;
  padding: 1rem;
  border: 1px solid var(--border);
  border-radius: 14px;
  background: var(--card);
  text-align: start;
}

.paste-box.dropping { border-color: var(--ring); background: var(--selected); }
header { display: flex; align-items: start; justify-content: space-between; gap: 0.5rem; }
h2 { margin: 0; font-size: 1.3rem; }
hgroup p { margin: 0; color: var(--muted-foreground); font-size: 0.875rem; }

textarea {
  field-sizing: fixed;
  width: 100%;
  height: 12.5rem;
  font: 0.8125rem/1.5 ui-monospace, Menlo, Consolas, monospace;
  white-space: pre;
}

textarea::placeholder { opacity: 0.7; }

.choice { display: flex; align-items: center; justify-content: space-between; gap: 0.75rem; font-size: 0.875rem; }
.choice select { flex: none; width: auto; }
.fee-columns label { font-size: 0.875rem; }
.doubts, .fee-columns { display: grid; gap: 0.375rem; min-width: 0; margin: 0; overflow-wrap: anywhere; }

.problems { padding: 0.625rem 0.75rem; border-radius: var(--radius); background: var(--warning-soft); font-size: 0.875rem; }
.problems ul { max-height: 12rem; overflow-y: auto; margin: 0.25rem 0 0; padding: 0; list-style: none; overflow-wrap: anywhere; }
