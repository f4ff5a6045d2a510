.date { display: grid; grid-template-columns: minmax(0, 1fr) auto; gap: 0.5rem; }
.date button { align-self: end; }
.date input, .date button { color: var(--foreground); background: var(--card); }
p { margin: 0; }

@media print {
  .date button { display: none; }
}
