.due { white-space: nowrap; }
.badge { margin-inline-start: 0.35rem; }
.actions { display: flex; gap: 0.25rem; width: 100%; }
.release { margin-inline-start: auto; }

@media print {
  .actions { display: none; }
}
