.progress { display: flex; flex-wrap: wrap; align-items: center; justify-content: space-between; gap: 0.5rem 1rem; }

.workspace { display: grid; grid-template-columns: minmax(0, 1fr) 24rem; align-items: start; gap: 1rem; }

@media (max-width: 56rem) {
  .workspace { grid-template-columns: minmax(0, 1fr); }
}
