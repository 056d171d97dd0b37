.workspace { display: grid; grid-template-columns: minmax(0, 1fr) 24rem; align-items: start; gap: 1rem; }

@media (min-width: 56.01rem) {
  .workspace > :global(.receipt) { position: sticky; top: 1rem; }
}

@media (max-width: 56rem) {
  .workspace { grid-template-columns: minmax(0, 1fr); }
}
