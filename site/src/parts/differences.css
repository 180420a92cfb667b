.verdict {
  align-self: center;
  margin: 0.8rem 0;
  padding: 0.3rem 0.9rem;
  border: 4px double;
  border-radius: 0.4rem;
  color: #a5281b;
  font-size: 1.25rem;
  font-weight: 700;
  text-transform: uppercase;
  rotate: -3deg;
}

.balanced { color: #17683f; }

@media screen and (prefers-reduced-motion: no-preference) {
  .verdict { animation: stamp 250ms ease-in; }
}

@keyframes stamp {
  from { scale: 1.25; opacity: 0; }
}
