.due { white-space: nowrap; }
.badge { margin-inline-start: 0.35rem; }
.actions { display: flex; gap: 0.25rem; width: 100%; }
.release { margin-inline-start: auto; }

/* When a row becomes a card, its buttons go below what they act on. */
:global(td):has(.actions) { order: 1; margin-top: 0.2rem; grid-area: auto / 1 / auto / -1; }

@media print {
  .actions, header button { display: none; }
}
