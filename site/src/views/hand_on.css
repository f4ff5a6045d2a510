.with-room { display: flex; flex-wrap: wrap; gap: 0.35rem; }
.with-room p { flex-basis: 100%; margin: 0; }
