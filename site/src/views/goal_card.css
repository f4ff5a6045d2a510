.goal { --gap: 0.6rem; }
.goal h2 { overflow-wrap: anywhere; }
.cover { display: grid; gap: 0.2rem; margin: 0; }
.cover div { display: flex; justify-content: space-between; gap: 1rem; margin: 0; }
dt { font-size: inherit; }
dd { margin: 0; font-variant-numeric: tabular-nums; }
.verdict { font-weight: 600; }

@media print {
  button { display: none; }
}
