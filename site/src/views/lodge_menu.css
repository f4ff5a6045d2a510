.notice { display: flex; flex-wrap: wrap; align-items: center; justify-content: space-between; gap: 0.5rem 1rem; }

.example {
  padding: 0.45rem 0.5rem 0.45rem 1rem;
  border-radius: 0.8rem;
  background: color-mix(in srgb, var(--gold) 26%, var(--paper));
}

.example button { background: var(--night); color: var(--on-night); }

@media print {
  .notice button { display: none; }
}
