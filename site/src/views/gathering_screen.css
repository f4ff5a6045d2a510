.gathering { display: grid; grid-template-columns: minmax(0, 1fr) 22rem; align-items: start; gap: 1.25rem; }
.beside { display: grid; gap: 1.25rem; }
.proposals { padding-bottom: 0.4rem; }
ul { margin: 0; padding: 0; list-style: none; }

li {
  display: grid;
  grid-template-columns: auto minmax(0, 2fr) minmax(0, 3fr) auto;
  align-items: center;
  gap: 0 0.85rem;
  min-height: 3.4rem;
  margin: 0;
  padding-block: 0.3rem;
  border-top: 1px solid var(--border);
}

.name { overflow-wrap: anywhere; }
.offer { display: grid; line-height: 1.3; }
.offer b { font: 1.1rem/1.3 var(--font-heading); font-variant-numeric: lining-nums; }

.heading { display: flex; flex-wrap: wrap; align-items: center; gap: 0.5rem; margin-bottom: 0.8rem; }
.heading h2 { margin: 0 auto 0 0; }

.outlook {
  display: grid;
  gap: 1rem;
  padding: 1.25rem;
  border-radius: 1rem;
  background: radial-gradient(circle at 15% 10%, #17594a, var(--night) 70%);
  color: var(--on-night);
  print-color-adjust: exact;
}

@media (max-width: 58rem) {
  .gathering { grid-template-columns: minmax(0, 1fr); }
  .beside { display: contents; }
  .outlook, .beside > :global(.goal) { order: -1; }
}

@media (max-width: 34rem) {
  /* Each line is as high as a button, so nothing drops when Reset the amounts appears. */
  .heading { display: grid; grid-template-columns: minmax(0, 1fr) auto; grid-auto-rows: 1fr; }
  .heading button:not(.ghost) { grid-column: 1 / -1; }
  li { grid-template-columns: auto minmax(0, 1fr) auto; padding-block: 0.55rem; }
  li > :global(:first-child), li > :global(.stepper) { grid-row: 1 / 3; }
  .offer { grid-area: 2 / 2; }
  li > :global(.stepper) { grid-column: 3; }
}

@media print {
  .heading button { display: none; }
}
