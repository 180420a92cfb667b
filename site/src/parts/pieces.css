.token {
  --edge: color-mix(in srgb, var(--ink) 50%, var(--tint));
  display: inline-grid;
  place-items: center;
  width: var(--bill-width, 3.7em);
  aspect-ratio: 2.1;
  border-radius: 0.12em;
  outline: 1px solid var(--edge);
  outline-offset: -0.2em;
  background:
    radial-gradient(ellipse 27% 38%, color-mix(in srgb, var(--tint) 55%, #fff) 97%, #0000),
    repeating-radial-gradient(circle, #0000 0 0.12em, #0001 0.14em 0.17em), var(--tint);
  box-shadow: 0 0 0 1px var(--edge), 0 0.08em 0.15em #0006;
  color: var(--ink);
  font: 700 1em/1 var(--font-money);
  white-space: nowrap;
}

.round {
  width: var(--diameter);
  aspect-ratio: 1;
  border-radius: 50%;
  outline-style: dotted;
  background: linear-gradient(135deg, #fff9, #fff0 45%, #0003), var(--tint);
}

.money-penny { --diameter: 2.3em; }
.money-nickel { --diameter: 2.55em; }
.money-dime { --diameter: 2.2em; }
.money-quarter { --diameter: 2.85em; }
.money-half_dollar { --diameter: 3.3em; }
.money-dollar_coin { --diameter: 3em; }

.pile { display: flex; flex-wrap: wrap; align-items: center; gap: 0.4rem 0.9rem; }
.counted { display: inline-flex; align-items: center; gap: 0.3rem; }
