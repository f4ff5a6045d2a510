.goal { --gap: 0.6rem; }
.goal h2 { overflow-wrap: anywhere; }

@media print {
  button { display: none; }
}
