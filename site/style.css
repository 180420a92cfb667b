@import "stet/look";

@palette { color: #1f7a5c }

:root {
  --radius: 0.6rem;
  --font-size: 16px;
  --font-money: Georgia, "Liberation Serif", serif;
  --font-heading: var(--font-money);
  --font-roll: ui-monospace, Menlo, Consolas, "Liberation Mono", monospace;
  --brass: #f2c14e;
  --paper: #fbf6e9;
  --tear-line: 1.5px dashed #b3aa94;
  --backdrop: #0e2b24;
  --station-gap: 1.25rem;

  /* On a narrow screen, the paper's buttons stay at the bottom of the window (parts/paper.css).
     Whatever has to match that footer, or keep clear of it, is worked out from these. */
  --footer-button-height: 3rem;
  --footer-padding: 0.6rem;
  --footer-height: calc(var(--footer-button-height) + 2 * var(--footer-padding));
}

/* Each piece has the same colors wherever it's drawn. */
.money-penny { --tint: #d9905f; --ink: #4a2209; }
.money-nickel { --tint: #b9b8ae; --ink: #2f2f2a; }
.money-dime { --tint: #d3dbe2; --ink: #2b343c; }
.money-quarter { --tint: #d9dad8; --ink: #2e3131; }
.money-half_dollar { --tint: #c4cbcf; --ink: #2b3134; }
.money-dollar_coin { --tint: #e3bf5a; --ink: #4a3703; }
.money-one { --tint: #cfdfc0; --ink: #23401f; }
.money-two { --tint: #dcdcc8; --ink: #3b3d24; }
.money-five { --tint: #d9c8e4; --ink: #44275a; }
.money-ten { --tint: #f3d19e; --ink: #5e3606; }
.money-twenty { --tint: #a9d9bd; --ink: #10432a; }
.money-fifty { --tint: #f0c3c3; --ink: #622126; }
.money-hundred { --tint: #b9d5ec; --ink: #173c5c; }

.key-yellow { --key: #f6dc9c; }
.key-pink { --key: #f5c6c4; }
.key-blue { --key: #b9dcec; }
.key-green { --key: #c6e3ae; }

/* Quick taps on one key mustn't zoom the page or select its words. */
button { touch-action: manipulation; user-select: none; }
dialog button, dialog input, .paper input { min-height: 2.75rem; }
dialog p { overflow-wrap: anywhere; }
input[aria-invalid="true"] { outline: 2px solid var(--destructive); }
button.primary { border-color: transparent; background: var(--brass); color: #231a05; }

.bar { display: flex; flex-wrap: wrap; align-items: center; gap: 0.5rem 1.5rem; padding: 0.55rem 1.25rem; background: #0004; }
.name { display: flex; align-items: center; gap: 0.5rem; color: var(--brass); font: 700 1.4rem var(--font-heading); }

.bar [role="tablist"] { gap: 0.25rem; margin: 0; border: 0; box-shadow: none; }
.bar [role="tab"] { min-height: 2.75rem; padding: 0 1rem; border: 0; border-radius: var(--radius); box-shadow: none; color: #c5d8d0; font-weight: 600; }
.bar [role="tab"][aria-selected="true"] { background: var(--paper); color: #12352c; }

.readout {
  margin: 0 0 0 auto;
  padding: 0.35rem 0.9rem;
  border-radius: 0.4rem;
  background: #06110d;
  box-shadow: inset 0 2px 6px #000, 0 1px #ffffff22;
  color: #7df5c0;
  font: 700 1.25rem var(--font-roll);
  text-shadow: 0 0 0.6rem #3ce8a277;
}

.readout small { color: inherit; font-size: 0.75rem; font-weight: 400; }

/* Toasts keep clear of the main button, which is at the bottom right. */
.toasts { --toasts-inset: auto auto 1rem 1rem; }

/* Each screen has a work area, and most have the till roll beside it. */
.station { display: flex; flex-direction: column; gap: var(--station-gap); margin: 0; padding: 1rem 1.25rem; }
.work { display: flex; flex-direction: column; gap: 1rem; min-width: 0; }
.work > header { display: flex; flex-wrap: wrap; align-items: center; gap: 0.5rem; }
.work > header > :first-child { flex: 1 1 18rem; }
.work > header button { min-height: 2.75rem; }
.work h1 { font-size: 1.6rem; }
.work hgroup p { color: #c5d8d0; }

.ledger { display: grid; grid-template-columns: minmax(0, 1fr); gap: 1rem; padding: 1rem 1.25rem; border-radius: 0.9rem; background: var(--background); }
.ledger .stats { grid-template-columns: repeat(auto-fit, minmax(7rem, 1fr)); }
.ledger .stats > div { padding-top: 0; border: 0; }

/* These are written on the till roll. */
.aside { margin: 0; color: #675f4f; }
small.aside { display: block; font-size: 0.75rem; }
.problem { margin: 0; color: #a5281b; font-weight: 700; }
.sum { margin-top: auto; padding-top: 0.5rem; border-top: var(--tear-line); }

@media screen {
  .till { min-height: 100dvh; display: flex; flex-direction: column; background: radial-gradient(120% 100% at 30% 0, #1c5243, var(--backdrop)); }
}

@media screen and (width >= 56rem) {
  .till { height: 100dvh; }
  main { flex: 1; min-height: 0; }
  .station { display: grid; height: 100%; grid-template: minmax(0, 1fr) / minmax(0, 1fr) clamp(20rem, 29vw, 26rem); }
  .work { margin: -1rem; padding: 1rem; overflow-y: auto; }
}

@media screen and (width < 40rem) {
  .bar, .station { padding-inline: 0.6rem; }
}

@media screen and (width < 56rem) {
  /* A field that gets the focus is scrolled out from behind the buttons at the bottom. */
  html:has(input:focus) { scroll-padding-bottom: calc(var(--footer-height) + 1.8rem); }

  .bar { column-gap: 0.5rem; }
  .bar [role="tablist"] { order: 1; flex-basis: 100%; gap: 0; }
  .bar [role="tab"] { flex: 1 1 auto; justify-content: center; padding: 0 0.3rem; font-size: 0.85rem; }
}

/* Only the till roll is printed. */
@media print {
  .bar, .alert, .work { display: none; }
  .till { background: none; }
  .station { display: block; max-width: 100mm; margin: auto; padding: 0; }
}
