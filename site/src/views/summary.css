.summary {
  display: flex;
  flex-wrap: wrap;
  align-items: center;
  justify-content: center;
  gap: 1.25rem 2rem;
  padding: 1.25rem 1.75rem;
  border-radius: 1.25rem;
  background: radial-gradient(circle at 18% 45%, #17594a, var(--night) 62%);
  color: var(--on-night);
  print-color-adjust: exact;
}

.picture { flex: 0 1 15rem; margin: 0; }
.words { flex: 1 1 17rem; min-width: 0; margin: 0; }
h1 { margin: 0.75rem 0 0; font-size: 2.4rem; line-height: 1.1; color: inherit; }
.progress { margin: 0.15rem 0 0.9rem; color: var(--gold); font: 1.2rem var(--font-heading); }
.occasion { margin: 0.15rem 0 0; overflow-wrap: anywhere; }
.reciters { margin: 0; }

.gaps { display: grid; grid-template-columns: auto 1fr; gap: 0.3rem 1rem; margin: 0; }
dt { color: #bfd6cc; font-size: inherit; white-space: nowrap; }
dd { margin: 0; }

dt::before {
  content: "";
  display: inline-block;
  width: 0.75em;
  height: 0.75em;
  margin-inline-end: 0.5em;
  border-radius: 50%;
}

dt[data-state="open"]::before { background: #ffffff33; }
dt[data-state="pledged"]::before { border: 1.5px solid var(--on-night); }
dt[data-state="late"]::before { border: 2px solid var(--late-on-night); }

nav { display: flex; flex-wrap: wrap; align-items: center; gap: 0.45rem; }

a {
  display: flex;
  align-items: center;
  justify-content: center;
  gap: 0.3rem;
  min-width: 2rem;
  height: 2rem;
  padding: 0 0.4rem;
  border: 1px solid #ffffff55;
  border-radius: 1rem;
  color: inherit;
  font-size: 0.875rem;
  text-decoration: none;
}

a:hover { border-color: var(--on-night); }
a:focus-visible { outline-color: var(--on-night); }
a.complete { border-color: var(--gold); background: var(--gold); color: var(--night); font-weight: 600; }
a[aria-current] { box-shadow: 0 0 0 2px var(--night), 0 0 0 4px var(--on-night); }
.back { border-color: transparent; }
.tally { padding-inline-start: 0.3rem; color: #bfd6cc; font-size: 0.875rem; }

@media (max-width: 40rem) {
  .summary { padding: 1.25rem; }
  .picture { flex-basis: 12rem; }
  h1 { font-size: 1.9rem; }
  nav { justify-content: center; }
  .tally { flex-basis: 100%; text-align: center; }
}
