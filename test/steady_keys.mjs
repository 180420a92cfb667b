#!/usr/bin/env node
// Taps keys at random in the built site, in windows of many sizes and scrolled anywhere. After each
// tap every key has to be where it was, and the same key has to be under the finger. A page test
// is too slow for so many taps. site/src/taps/steady.tests has a few, by an emulated finger.
import assert from "node:assert/strict";
import { withPage } from "./support/chromium.mjs";

const windows = [
  [320, 568], [360, 640], [390, 664], [390, 800], [490, 700], [667, 375], [844, 390], [768, 1024],
  [1024, 600], [1180, 820],
];

// The same numbers from 0 to 1 come on every run.
let seed = 1;
const draw = () => (seed = (seed * 48271) % 2147483647) / 2147483647;
const pick = (choices) => choices[Math.floor(draw() * choices.length)];

// This runs in the page, and returns what went wrong, if anything. `scrolled` goes from 0 at the top
// to 1 at the bottom, and `chosen` likewise among the spots where a key shows.
async function tapOneSpot({ selector, scrolled, chosen, taps }) {
  const drawn = async () => {
    await new Promise(requestAnimationFrame);
    await new Promise(setTimeout);
  };
  const keys = () => [...document.querySelectorAll(selector)];
  const places = () => JSON.stringify(keys().map((key) => key.getBoundingClientRect()));
  const keyAt = ([x, y]) => document.elementFromPoint(x, y)?.closest("button");
  const nameOf = (key) => key?.ariaLabel ?? key?.textContent;

  const spotsInView = () =>
    keys().flatMap((key) => {
      const box = key.getBoundingClientRect();
      const spots = [0.1, 0.5, 0.9].map((down) => [box.x + box.width / 2, box.y + box.height * down]);
      return spots.filter((spot) => !key.disabled && keyAt(spot) === key);
    });

  await drawn();
  for (const pane of document.querySelectorAll("html, .work, .keys")) {
    pane.scrollTop = (pane.scrollHeight - pane.clientHeight) * scrolled;
  }
  if (spotsInView().length === 0) keys().findLast((key) => !key.disabled).scrollIntoView();
  await drawn();

  const spots = spotsInView().sort((a, b) => a[1] - b[1]);
  const spot = spots[Math.round(chosen * (spots.length - 1))];
  const [key, before] = [keyAt(spot), places()];
  for (let tap = 1; tap <= taps; tap++) {
    key.click();
    await drawn();
    if (places() !== before) return `Tap ${tap} on ${nameOf(key)} moved the keys`;
    if (keyAt(spot) !== key) return `Tap ${tap} on ${nameOf(key)} put ${nameOf(keyAt(spot))} over it`;
  }
}

await withPage(process.env.SITE, async (page) => {
  const faults = [];

  for (const [width, height] of windows) {
    await page.send("Emulation.setDeviceMetricsOverride", { width, height, deviceScaleFactor: 1, mobile: false });
    const tap = async (selector, { scrolled = pick([0, 1, 1, draw()]), chosen = draw() } = {}) => {
      const fault = await page.run(tapOneSpot, { selector, scrolled, chosen, taps: 3 });
      if (fault) faults.push(`${fault}, at ${width}×${height}, scrolled ${scrolled.toFixed(2)}.`);
    };

    // The count goes from nothing to something and back, which is when most else changes.
    const countAndUncount = async () => {
      for (const scrolled of [0, 1]) {
        await tap(".stepper button:last-child", { scrolled });
        await tap(".stepper button:first-child", { scrolled });
      }
    };

    await page.press("Open");
    await countAndUncount();
    await page.press("Try a sample drawer", "Open with $90.00", "Sell");

    // The lowest key in view is the one that the bar of buttons could cover.
    for (const aim of [{ scrolled: 0, chosen: 1 }, { scrolled: 1 }, {}]) {
      await tap(".key", aim);
      await tap(".key");
      await page.press("Park", "Park it", "Lollipop", "Pay $0.29");
      for (let round = 0; round < 4; round++) await tap(".pad button");
      await page.press("Cancel payment", "Pay $0.29", pick(["$2 bill", "$5 bill"]), "Complete sale");
    }

    for (const screen of [["Drawer", "Put in"], ["Take out"], ["Close"]]) {
      await page.press(...screen);
      await countAndUncount();
    }

    await page.press("Drawer", "Recount");
    for (let round = 0; round < 4; round++) await tap(".stepper button");
    await page.press("Close", "Close the till", "Close it");
  }

  assert.deepEqual(faults, []);
});
