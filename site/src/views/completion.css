.completion {
  border: 1px solid var(--gold);
  background: radial-gradient(circle at 50% 25%, #17594a, var(--night) 65%);
  color: var(--on-night);
  text-align: center;
}

.picture { width: min(15rem, 55vw); margin: 0 auto; }

/* Sixty names would push the heading off a phone's screen, and the button under the toast. */
@media screen and (max-width: 48rem) {
  .completion { margin-top: 4dvh; }
  .reciters { max-height: 16dvh; overflow-y: auto; }
}
.praise { margin: 0.75rem 0 0; color: var(--gold); font-size: 1.6rem; }
h2 { margin: 0.25rem 0 0; color: inherit; font-size: 1.8rem; }
.reciters { margin: 0.5rem 0 1.25rem; color: inherit; }
button { border-color: transparent; background: var(--gold); color: var(--night); outline-color: var(--on-night); }

@media (prefers-reduced-motion: no-preference) {
  .picture { animation: unfold 1.2s ease-out; }
}

@keyframes unfold {
  from { opacity: 0; rotate: -45deg; scale: 0.7; }
}
