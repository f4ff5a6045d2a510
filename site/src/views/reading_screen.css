.desk { display: grid; grid-template-columns: minmax(0, 1fr) 21rem; align-items: start; gap: 1.25rem; }
.reading { display: grid; gap: 1rem; }
.side { position: sticky; top: 4.25rem; }
.to-form { display: none; }

@media (max-width: 66rem), (max-height: 46rem) {
  .side { position: static; }
}

/* Here the form is below the tiles, so a button that stays in view leads to it. */
@media (max-width: 66rem) {
  .desk { grid-template-columns: minmax(0, 1fr); }
  .to-form { display: flex; position: sticky; bottom: 4.75rem; justify-self: center; height: auto; min-height: 2.75rem; white-space: normal; box-shadow: 0 4px 16px #0005; }
}

@media print {
  .side, .to-form { display: none; }
  .desk { display: block; }
}
