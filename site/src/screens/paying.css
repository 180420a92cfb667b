.pad { flex: 1; display: grid; align-content: space-evenly; gap: 1rem; container-type: inline-size; }
.bills { --bill-width: 100%; display: grid; grid-template-columns: repeat(4, minmax(0, 1fr)); gap: 2cqi; font-size: 4cqi; }
.coins { display: flex; flex-wrap: wrap; align-items: center; justify-content: space-between; gap: 0.7rem 0; font-size: 3.7cqi; }
.pad button { display: grid; grid-template-columns: minmax(0, 1fr); gap: 0; padding: 0; background: none; font-size: inherit; transition: scale 80ms; }
.pad button:active { scale: 0.94; }
.coins button { border-radius: 50%; }
.coins label { width: 23.5cqi; font-size: 0.95rem; }
.coins input { width: 100%; height: 2.75rem; font-size: 1.1rem; }

.pad .bank-card {
  place-content: center;
  justify-items: center;
  border-radius: 0.6rem;
  background: linear-gradient(130deg, #3f5fd0, #1d2a66);
  box-shadow: 0 0.15rem 0.3rem #0006;
  color: #fff;
  font-weight: 700;

  /* "Rest on card" takes one line as "Card" does, or the first bill would move the keys
     (see taps/steady.stet). */
  font-size: clamp(2.4cqi, 0.8rem, 3.5cqi);
  white-space: nowrap;
}

.pad .bank-card[aria-pressed="true"] { box-shadow: 0 0 0 3px var(--brass), 0 0 1.1rem var(--brass); }

.handed { display: flex; flex-wrap: wrap; gap: 0.3rem; }
.handed :global(.figure) { flex: 1 1 100%; }
.handed button { display: flex; align-items: center; gap: 0.4rem; width: auto; min-height: 2.6rem; padding: 0.15rem 0.5rem; border-radius: 0.5rem; background: #0000000d; font-size: 0.8rem; }

@media (width < 40rem) {
  .bills { font-size: 5cqi; }
  .coins { font-size: 5.6cqi; }
  .coins label { display: flex; width: 100%; white-space: nowrap; align-items: center; gap: 1rem; }

  /* This leaves room for the change and the advice, so that they need no scrolling. */
  :global(.station:has(.pad)), :global(.work:has(.pad)), .pad { gap: 0.5rem; }
  :global(.station:has(.pad)) { padding-top: 0.5rem; }
  :global(.station .paper:has(.due)) { gap: 0.25rem; padding: 0.5rem 0.8rem 1rem; }
  :global(.paper:has(.due) h2) { padding-bottom: 0.3rem; }
  :global(.paper:has(.due) .total) { line-height: 1.1; }
  h1.prompt { font-size: 1.1rem; }
  .handed :global(.figure) { order: 1; flex-basis: auto; justify-content: end; align-self: center; }
}
