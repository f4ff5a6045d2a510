.rosette { display: block; width: 100%; }
.rim { fill: none; stroke: var(--gold); stroke-width: 0.5; opacity: 0.55; }
rect { fill: none; stroke: var(--gold); stroke-width: 0.9; transition: fill 0.6s; }
.heart { fill: var(--night); stroke: var(--gold); stroke-width: 0.5; }
.complete rect { fill: var(--gold); }

text {
  fill: var(--on-night);
  font: 26px var(--font-heading);
  font-variant-numeric: lining-nums;
  text-anchor: middle;
  dominant-baseline: central;
}

.bead { fill: #ffffff1c; stroke: transparent; stroke-width: 0.9; transition: fill 0.6s, stroke 0.6s; }
.bead[data-state="recited"] { fill: var(--gold); }
.bead[data-state="pledged"] { fill: transparent; stroke: var(--on-night); }
.bead[data-state="late"] { fill: transparent; stroke: var(--late-on-night); stroke-width: 1.4; }
