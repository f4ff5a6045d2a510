/* It keeps to the top of its row, which grows as a passage wraps. */
.stepper { display: flex; align-self: start; align-items: center; gap: 0.3rem; min-height: 2.7rem; }

@media print {
  .stepper { display: none; }
}
