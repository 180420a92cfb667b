.keys {
  flex: 1;
  display: grid;
  grid-template-columns: repeat(4, minmax(0, 1fr));
  grid-auto-rows: minmax(min-content, 12rem);
  gap: 1rem 0.75rem;
  min-height: 8rem;
  margin: -0.3rem;
  padding: 0.3rem 0.3rem 0.7rem;
  overflow-y: auto;
}

.key {
  display: grid;
  place-content: center;
  justify-items: center;
  gap: 0.1rem;
  padding: 0.4rem;
  border-radius: 0.9rem;
  background: linear-gradient(#fff7, #fff0), var(--key);
  box-shadow: 0 0.35rem color-mix(in srgb, var(--key) 55%, #000);
  color: #26221b;
  line-height: 1.25;
  text-align: center;
  overflow-wrap: anywhere;
  transition: translate 60ms, box-shadow 60ms;
}

.key:active { translate: 0 0.3rem; box-shadow: none; }
.key strong { font-size: 1.1rem; }
.picture { font-size: clamp(1.8rem, 6vh, 3.6rem); }

.undo { display: grid; margin-top: 0.6rem; }
.undo :global(button) { min-height: 2.75rem; border: 1px solid #0004; background: #fff9; font-family: var(--font-sans); }

@media (width < 56rem) {
  .keys { grid-auto-rows: auto; gap: 0.7rem 0.4rem; }
  .key { padding-inline: 0.1rem; font-size: 0.85rem; }
  .key strong { font-size: inherit; }
  .picture { font-size: 2rem; }
}
