.hero { display: grid; grid-template-columns: 1.15fr 1fr; align-items: center; gap: 1rem 4rem; padding-block: 0.5rem 1rem; }
.hero h1 { margin: 0; font-size: clamp(2rem, 4.4vw, 3.1rem); line-height: 1.05; }
.hero p { margin-block: 1rem 1.25rem; max-width: 35rem; color: var(--muted-foreground); font-size: 1.05rem; }

.illustration { width: 100%; max-width: 30rem; justify-self: end; font-size: 15px; }
text { fill: var(--foreground); }
.faint { fill: var(--muted-foreground); font-size: 13px; }
.sum { font: 600 22px var(--font-heading); }
circle { fill: var(--shade); }
line { stroke: var(--muted-foreground); stroke-dasharray: 4 4; }
rect { fill: color-mix(in srgb, var(--shade) 10%, var(--card)); stroke: var(--shade); stroke-width: 1.5; }
path { fill: none; stroke: var(--shade); stroke-width: 2; opacity: 0.6; }

@media (max-width: 48rem) {
  .hero { grid-template-columns: 1fr; }
  .illustration { justify-self: center; }
}
