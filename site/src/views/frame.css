nav a { position: relative; }

.late-count {
  min-width: 1.15rem;
  padding: 0 0.3rem;
  border-radius: 1rem;
  background: var(--late);
  color: var(--paper);
  font-size: 0.72rem;
  font-weight: 600;
  line-height: 1.15rem;
  text-align: center;
}

/* On a phone, the links are stacked icons along the bottom, with no room beside the word. */
@media (max-width: 48rem) {
  .late-count { position: absolute; top: 0.1rem; left: calc(50% + 0.5rem); }
}

@media screen {
  main { padding-top: 1.1rem; }
}
