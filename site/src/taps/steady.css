.empty-footer { display: none; }

@media screen and (width < 56rem) {
  /* A tap on a key mustn't move it, by shortening the page or by bringing in a scroll bar. */
  .steady { min-height: calc(100dvh + var(--held-scroll)); }
  :global(html:not(:has(:modal))) { overflow-y: scroll; }

  /* It takes no room of its own, so once the keys end, it's out of sight behind the paper. */
  .empty-footer {
    display: block;
    position: sticky;
    bottom: 0;
    height: var(--footer-height);
    margin-bottom: calc(-1 * (var(--footer-height) + var(--station-gap)));
    border-radius: 0.3rem 0.3rem 0 0;
    background: var(--backdrop);
  }
}
