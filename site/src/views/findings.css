.findings { display: grid; grid-template-columns: repeat(auto-fit, minmax(min(10rem, 45%), 1fr)); gap: 0.75rem; }

.finding {
  display: grid;
  align-content: start;
  justify-content: stretch;
  gap: 0.1rem;
  padding: 0.7rem 0.9rem;
  border: 1px solid var(--border);
  border-radius: 14px;
  background: var(--card);
  text-align: start;
  white-space: normal;
  cursor: pointer;
}

.finding:hover { border-color: var(--ring); }
.name { display: flex; align-items: center; justify-content: space-between; color: var(--muted-foreground); font-size: 0.8125rem; }
.finding strong { color: var(--primary-text); font: 600 clamp(1.2rem, 2.4vw, 1.6rem) / 1.2 var(--font-heading); }
.finding small { color: var(--muted-foreground); font-size: 0.75rem; overflow-wrap: anywhere; }
