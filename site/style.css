@import "stet/look";

@palette { color: #14604f; gray: warm }

:root {
  --font-heading: "Iowan Old Style", "Palatino Linotype", Palatino, "Noto Serif", Georgia, serif;
  --radius: 0.6rem;

  /* The dark green and gold of a bound Quran, which are the same in light and dark mode. */
  --night: #0d3b32;
  --on-night: #f8f3e4;
  --gold: #e0bd6c;
  --late-on-night: #ff9d76;

  --paper: light-dark(#faf6ec, #141613);
  --recited: light-dark(#1b725d, #55b89c);
  --pledged: light-dark(#a87a12, #e0bd6c);
  --late: light-dark(#bb4a1c, #ff9d76);
}

@media screen {
  body { background: var(--paper); }
}

/* A toast moves into an open dialog, whose colors it mustn't take. */
.toasts { color: var(--foreground); text-align: start; }

/* At the right, a toast's Undo could cover the button that logs the next entry. */
@media (min-width: 66rem) {
  .toasts { --toasts-inset: auto auto 1rem 1rem; }
}

h1, h2 { font-family: var(--font-heading); font-weight: 500; font-variant-numeric: lining-nums; }
h1 { font-size: 2rem; }
h2 { font-size: 1.35rem; }

/* A card that holds a table and its search box. */
.ledger { --background: var(--card); display: grid; grid-template-columns: minmax(0, 1fr); gap: 0.75rem; }
.ledger > input { max-width: 20rem; }

.brand { min-width: 0; font: 1.2rem var(--font-heading); }
.brand img { width: 1.9rem; height: 1.9rem; }
.brand span { overflow: hidden; text-overflow: ellipsis; white-space: nowrap; }
