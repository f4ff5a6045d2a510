.forecast { display: grid; gap: 0.4rem; }
.forecast strong { color: var(--gold); font: 1.5rem/1.2 var(--font-heading); font-variant-numeric: lining-nums; }
.forecast a { color: var(--late-on-night); }
.forecast p { margin: 0; }
