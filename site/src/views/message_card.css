.stack { --gap: 0.6rem; }

.message {
  padding: 0.75rem 0.9rem;
  border-radius: 0.2rem 0.9rem 0.9rem;
  background: color-mix(in srgb, var(--recited) 12%, var(--card));
  font-size: 0.875rem;
  overflow-wrap: anywhere;
  white-space: pre-line;
}

@media print {
  button { display: none; }
}
