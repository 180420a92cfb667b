aside { display: flex; flex-direction: column; gap: 0.75rem; min-height: 0; }

.paper {
  flex: 1;
  display: flex;
  flex-direction: column;
  gap: 0.4rem;
  padding: 1.1rem 1.2rem 1.5rem;
  color: #26221b;
  font: 0.92rem/1.4 var(--font-roll);
  overflow-wrap: anywhere;
}

/* The ring is drawn inside, since the mask below would cut it off. */
.paper:focus-visible { outline: 2px solid; outline-offset: -0.6rem; }

h2 { padding-bottom: 0.6rem; border-bottom: var(--tear-line); font: 700 1rem var(--font-roll); letter-spacing: 0.1em; text-align: center; text-transform: uppercase; }
.paper :global(h3) { margin-top: 0.5rem; padding-top: 0.7rem; border-top: var(--tear-line); font: 700 0.8rem var(--font-roll); letter-spacing: 0.1em; text-transform: uppercase; }
.figure { display: flex; justify-content: space-between; align-items: baseline; gap: 1rem; margin: 0; }
.figure :last-child { white-space: nowrap; }
.total { font-weight: 700; }
.total :last-child { font-size: 1.7rem; }

footer { display: flex; flex-wrap: wrap; gap: 0.5rem; }
footer :global(button) { flex: 1; min-height: var(--footer-button-height); }
footer :global(button.primary) { flex-basis: 100%; min-height: 3.75rem; font-size: 1.2rem; font-weight: 700; }
.objection { flex: 1 1 100%; align-content: center; margin: 0; padding: 0.5rem 0.7rem; border-radius: var(--radius); background: #fbdcd7; color: #7d1a10; font-weight: 600; }

@media screen {
  .paper {
    overflow-y: auto;
    border-radius: 0.3rem 0.3rem 0 0;
    background: var(--paper);
    /* This cuts the teeth of the torn edge. */
    mask: conic-gradient(from -45deg at bottom, #0000, #000 1deg 89deg, #0000 90deg) 50% / 14px 100%;
  }
}

/* Where the paper is below the work area, its buttons stay at the bottom of the window. Their
   sizes are set in style.css, since the empty footer in taps/steady.css has to be just as high. */
@media screen and (width < 56rem) {
  aside { display: contents; }
  .paper { flex: none; scroll-margin-bottom: calc(var(--footer-height) + 0.8rem); }
  footer { position: sticky; bottom: 0; z-index: 2; flex-wrap: nowrap; margin: -0.6rem; padding: var(--footer-padding); background: var(--backdrop); }
  footer :global(button) { padding-inline: 0.5rem; font-size: 0.9rem; }
  footer :global(button.primary) { flex: 1 1 auto; min-height: var(--footer-button-height); font-size: 1.05rem; }

  /* The buttons make room for an objection, since a taller bar could hide the field it's about. */
  .objection { height: calc(var(--footer-button-height) + 2 * 0.375rem); margin-block: -0.375rem; padding: 0 0.4rem; overflow-y: auto; font-size: 0.8rem; line-height: 0.9rem; }
  footer .objection ~ :global(button) { flex: 0 0 5.5rem; min-width: min-content; height: var(--footer-button-height); font-size: 0.85rem; line-height: 1.2; white-space: normal; }
}

@media print {
  footer { display: none; }
}
