ul { margin: 0; padding: 0; list-style: none; }
li { margin: 0; border-top: 1px solid var(--border); }
li label { display: flex; align-items: center; gap: 0.75rem; padding-block: 0.4rem; }
.words { display: grid; line-height: 1.3; overflow-wrap: anywhere; }
