.drawer {
  display: flex;
  flex-wrap: wrap;
  gap: 0.6rem 0.35rem;
  padding: 0.7rem 0.7rem 0.5rem;
  border-radius: 0.5rem 0.5rem 1rem 1rem;
  border-bottom: 0.55rem solid #8d9592;
  background: linear-gradient(#1b1f1e, #303634 1.2rem);
  box-shadow: inset 0 0 0 2px #ffffff14, 0 0.6rem 1.2rem #0007;
}

ul {
  flex: 7 1 19rem;
  display: grid;
  grid-auto-flow: column;
  grid-auto-columns: minmax(0, 1fr);
  gap: 0.35rem;
  margin: 0;
  padding: 0;
  list-style: none;
}

li { position: relative; display: grid; gap: 0.3rem; align-content: start; text-align: center; }

.well {
  height: clamp(4.2rem, min(13vh, 8vw), 9rem);
  overflow: hidden;
  border-radius: 0.35rem;
  background: #0e1110;
  box-shadow: inset 0 0.25rem 0.6rem #000, 0 1px #ffffff1c;
  transition: opacity 150ms;
}

.coins .well { border-radius: 0.35rem 0.35rem 1.4rem 1.4rem; }
svg { display: block; width: 100%; height: 100%; }
text { fill: var(--ink); font: 700 17px var(--font-money); text-anchor: middle; dominant-baseline: central; stroke: none; }
.outline { fill: var(--tint); fill-opacity: 0.13; stroke: var(--tint); stroke-opacity: 0.5; stroke-dasharray: 3 3; }
.stamp { fill: var(--tint); opacity: 0.8; font-size: 19px; }
.coins .stamp { font-size: 23px; }
.bill, .coin { fill: var(--tint); stroke: color-mix(in srgb, var(--ink) 70%, var(--tint)); stroke-width: 0.8; }
.engraving { fill: #ffffff30; stroke-opacity: 0.55; }
.coin .engraving { stroke-dasharray: 1 1.5; }
.clip { fill: #aeb5b3; stroke: #555c5a; }

.held { font: 700 1rem var(--font-roll); }
.held.none { color: #9aa4a0; font-weight: 400; }

.paying-out li:not(.lit) .well { opacity: 0.4; }
.lit .well { outline: 3px solid var(--brass); box-shadow: 0 0 1.1rem var(--brass); }

.take {
  position: absolute;
  top: -1.1rem;
  left: 50%;
  translate: -50%;
  padding: 0.1rem 0.35rem;
  border-radius: 1rem;
  background: var(--brass);
  color: #231a05;
  font-size: 0.75rem;
  white-space: nowrap;
}

.large { gap: 1rem; padding: 1rem; }
.large ul { flex-basis: 100%; gap: 0.9rem 0.5rem; }
.large .well { height: clamp(6rem, 60vh - 18.5rem, 17rem); }
.large .coins .well { height: clamp(5rem, 40vh - 12.3rem, 11rem); }

/* The wells make room for the switch above them, so that the coins' buttons stay in view. */
@media (width >= 56rem) {
  :global(.odd-money) ~ .large .well { height: clamp(6rem, 60vh - 20.5rem, 17rem); }
  :global(.odd-money) ~ .large .coins .well { height: clamp(5rem, 40vh - 13.5rem, 11rem); }
}

@media (width < 40rem) {
  .large { padding-inline: 0.5rem; }
  .large ul { grid-auto-flow: row; grid-template-columns: repeat(4, minmax(0, 1fr)); }
  .large .well, .large .coins .well { height: 5.5rem; }
}
