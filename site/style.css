@import "stet/look";

/* The colors, the frame and the parts that several screens share. Each view's own styles are
   beside it in src/views. */
@palette { color: #8e2f5c; gray: warm }

:root {
  --radius: 10px;
  --font-heading: "Iowan Old Style", "Palatino Linotype", Palatino, Georgia, "Liberation Serif", serif;
  --paper: light-dark(#fbf7f3, #110f0e);
}

html, body { background: var(--paper); }
h1, h2 { font-family: var(--font-heading); font-weight: 600; letter-spacing: -0.01em; }

/* Neighboring deposits take turns at these, so that each one's payments can be told apart. */
.shade-0 { --shade: light-dark(#b03a6f, #ee8cb6); }
.shade-1 { --shade: light-dark(#17807e, #5cc9c3); }
.shade-2 { --shade: light-dark(#b9701a, #eab163); }
.shade-3 { --shade: light-dark(#5a55bd, #a7a3f5); }
.shade-4 { --shade: light-dark(#5f8428, #a6cc6c); }

.page { max-width: 76rem; margin-inline: auto; padding: 0 clamp(0.75rem, 3vw, 2rem) 3rem; }
.page > main, .screen { display: grid; grid-template-columns: minmax(0, 1fr); gap: 1rem; }

.top-bar { display: flex; flex-wrap: wrap; align-items: center; gap: 0.5rem; min-height: 3.75rem; }

.wordmark {
  display: flex;
  align-items: center;
  gap: 0.5rem;
  margin-inline-end: auto;
  color: var(--primary-text);
  font: 600 1.3rem var(--font-heading);
}

.banner, .example {
  display: flex;
  flex-wrap: wrap;
  align-items: center;
  justify-content: space-between;
  gap: 0.5rem 1rem;
  padding: 0.5rem 0.5rem 0.5rem 1rem;
  border-radius: var(--radius);
  background: var(--selected);
}

.example { padding-block: 0.3rem; padding-inline-end: 0.3rem; font-size: 0.8125rem; }
.example button { background: var(--card); }
.screen { margin: 0; padding: 0; }
[role="tab"] .badge { margin-inline-start: 0.4rem; }

.heading { display: flex; flex-wrap: wrap; align-items: center; justify-content: space-between; gap: 0.5rem 1rem; }
.lead h1 { margin: 0; font-size: 1.6rem; }
.lead p { margin: 0; color: var(--muted-foreground); }

.sheet {
  --background: var(--card);
  padding: 1.25rem;
  border: 1px solid var(--border);
  border-radius: 14px;
  background: var(--card);
}

.pair { display: grid; grid-template-columns: 1fr 1fr; align-items: end; gap: 0.75rem; }
.pair input { min-width: 0; }
input:user-invalid { border-color: var(--destructive); }

dialog.paste-dialog { width: min(68rem, 100vw - 1.5rem); max-width: none; background: var(--paper); }
footer .apart { margin-inline-end: auto; }
dialog h2 { font-size: 1.4rem; }

@media (max-width: 48rem) {
  .top-bar { padding-block: 0.5rem; }
  .example { flex: 1 0 100%; flex-wrap: nowrap; }
}
