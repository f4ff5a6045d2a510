.entry { display: grid; gap: 0.9rem; }
h2, p, .entry > :global(.alert) { margin: 0; }
.segmented { display: flex; width: 100%; }
.segmented button { flex: 1; }
.field { display: grid; gap: 0.35rem; }
.field b { white-space: nowrap; }
.primary { width: 100%; }

.suggestions { display: flex; flex-wrap: wrap; align-items: center; gap: 0.4rem; font-size: 0.875rem; }
.suggestions button { height: auto; white-space: normal; }

.placing {
  margin: 0;
  padding: 0 0 0 0.75rem;
  border-inline-start: 3px solid var(--gold);
  font-size: 0.875rem;
  list-style: none;
}
