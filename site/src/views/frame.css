nav a { position: relative; }

.late-count {
  min-width: 1.15rem;
  padding: 0 0.3rem;
  border-radius: 1rem;
  background: var(--late);
  color: var(--paper);
  font-size: 0.72rem;
  font-weight: 600;
  line-height: 1.15rem;
  text-align: center;
}
