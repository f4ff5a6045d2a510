.new-member { display: flex; flex-flow: row wrap; gap: 0.5rem; max-width: 28rem; }
.new-member input { flex: 1; width: auto; min-width: 0; }
.new-member :global(.alert) { flex-basis: 100%; }

.members {
  display: grid;
  grid-template-columns: repeat(auto-fill, minmax(min(16rem, 100%), 1fr));
  gap: 0.75rem;
  padding: 0;
  list-style: none;
}

li { display: grid; margin: 0; }

.member {
  display: flex;
  align-items: center;
  justify-content: start;
  gap: 0.85rem;
  margin: 0;
  padding: 0.9rem 1rem;
  border: 1px solid var(--border);
  border-radius: 0.9rem;
  background: var(--card);
  text-align: start;
}

.member:hover { border-color: var(--recited); }
.about { display: grid; min-width: 0; overflow-wrap: anywhere; }
.about b { font: 1.1rem var(--font-heading); }
