/* It hangs from the top, so the day's field stays put while the list follows it. */
.mark-all { margin-top: 4dvh; max-height: 92dvh; }

ul { margin: 0; padding: 0; list-style: none; }
li { margin: 0; border-top: 1px solid var(--border); }
li label { display: flex; align-items: center; gap: 0.75rem; padding: 0.4rem 0.25rem; }
.words { display: grid; line-height: 1.3; overflow-wrap: anywhere; }
p, form > :global(.alert) { margin: 0; }

/* Where there's room, only the list scrolls, so the day and the button stay in sight. */
@media screen and (min-height: 32rem) {
  .mark-all[open], form { display: flex; flex-direction: column; }
  form { min-height: 0; }
  ul { overflow-y: auto; }
}
