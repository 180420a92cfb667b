.due { display: grid; gap: 0.6rem; margin-top: 0.3rem; padding-top: 0.5rem; border-top: var(--tear-line); }
p { margin: 0; }
button { min-height: 2.75rem; border: 1px solid #0004; background: #fff9; font-family: var(--font-sans); }

.advice {
  display: flex;
  align-items: center;
  gap: 0.6rem;
  padding: 0.6rem 0.7rem;
  background: #fde68a;
  box-shadow: 0 0.15rem 0.35rem #0004;
  font-family: var(--font-sans);
  rotate: -1deg;
}

.advice p { flex: 1; }
.advice strong { display: block; font-size: 1.05rem; text-wrap: balance; }
.advice button { flex: none; }

@media (width < 40rem) {
  .due { gap: 0.4rem; margin-top: 0; padding-top: 0.3rem; }
  .due :global(.pile) { font-size: 0.8rem; }
  .advice { padding-block: 0.4rem; font-size: 0.85rem; line-height: 1.25; }
  .advice strong { font-size: 0.95rem; }
}
