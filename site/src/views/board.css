.board {
  display: grid;
  grid-template-columns: repeat(10, minmax(0, 1fr));
  gap: 0.375rem;
  print-color-adjust: exact;
}

.tile {
  display: grid;
  grid-template-columns: minmax(0, 1fr);
  gap: 0;
  margin: 0;
  padding: 0.25rem 0.4rem 0.4rem;
  border: 1px solid var(--border);
  border-radius: 0.5rem;
  background: var(--card);
  text-align: start;
  transition: background-color 0.4s;
}

.tile:hover { border-color: var(--recited); }
.done { border-color: transparent; background: color-mix(in srgb, var(--recited) 14%, var(--paper)); }
.late { border-color: var(--late); }
.late .who { color: var(--late); }
.untouched { border: 1px dashed var(--input); }
.tile:not([aria-pressed="false"]) { box-shadow: 0 0 0 2px var(--foreground); }

.numeral { font: 1.15rem/1.2 var(--font-heading); font-variant-numeric: lining-nums; }

.who {
  height: 1.15rem;
  overflow: hidden;
  color: var(--muted-foreground);
  font-size: 0.7rem;
  text-overflow: ellipsis;
  white-space: nowrap;
}

/* A pledge is hollow and a recitation solid, so the two differ in more than color. */
.quarters { display: flex; gap: 2px; }
i { flex: 1; height: 6px; border-radius: 3px; background: color-mix(in srgb, var(--foreground) 9%, transparent); }
i[data-state="recited"] { background: var(--recited); }
i[data-state="pledged"] { background: none; box-shadow: inset 0 0 0 1.5px var(--pledged); }
i[data-state="late"] { background: none; box-shadow: inset 0 0 0 1.5px var(--late); }

.picker { display: grid; gap: 0.3rem; margin: 0; padding: 0; border: 0; font-size: 0.875rem; }
.picker legend { margin-bottom: 0.3rem; }
.picker legend span { font-weight: 400; }
.picker label { display: flex; align-items: center; gap: 0.5rem; }
.picker label span:first-of-type { flex: 0 0 2.7rem; }
.standing { font-size: 0.8rem; }

@media screen and (max-width: 44rem) {
  .board { grid-template-columns: repeat(5, minmax(0, 1fr)); }
}
