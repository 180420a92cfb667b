#!/usr/bin/env node
// A page test can't see the browser being asked to print, or split a page into sheets. So this
// presses the Print buttons in the built site, and reads a long report back from a PDF.
import assert from "node:assert/strict";
import { withPage } from "./support/chromium.mjs";
import { textOfSheets } from "./support/pdf.mjs";

const unpaidCookies = 60;

await withPage(process.env.SITE, async (page) => {
  await page.press("Try a sample drawer", "Open with $90.00");
  await page.run(() => {
    window.printed = [];
    window.print = () => window.printed.push(document.querySelector(".paper h2").textContent);
  });

  await page.press("Apple", "Pay $0.70", "Card", "Complete sale", ...Array(unpaidCookies).fill("Cookie"));
  await page.press("Journal", "Show sale 1", "Print");
  await page.press("Close", "Close the till", "Close it", "Print the report");
  assert.deepEqual(await page.run(() => window.printed), ["Sale 1", "Closing report"]);

  const { data } = await page.send("Page.printToPDF");
  const sheets = textOfSheets(Buffer.from(data, "base64"));
  assert.ok(sheets.length >= 3, `The report took only ${sheets.length} sheets.`);

  // The stamp is tilted, so it's drawn after the rest of its sheet.
  const stamp = "SHORTBY$90.00";
  assert.ok(sheets[0].endsWith(stamp));

  const report = sheets.join("").replace(stamp, "");
  assert.match(report, /^CLOSINGREPORT.*SALES1×Apple\$0\.70Totalsales\$0\.70/);
  assert.equal(report.split("Cookie$0.85Sale2·Unpaidatclosing").length - 1, unpaidCookies);
  assert.match(report, /Totalvoided\$51\.00.*Expected\$90\.00Counted\$0\.00Difference−\$90\.00/);
  assert.match(report, /pennies:counted0,expected50$/);

  await page.press("Open", "Try a sample drawer", "Open with $90.00", "Sell");
  await page.press("Apple", "Pay $0.70", "$1 bill", "Complete sale", "Undo payment", "Undo it");
  await page.press("Drawer", "Recount", "One dime fewer", "Record recount", "Record it");
  await page.press("Close", "Close the till", "Close it", "Print the report");
  const second = await page.send("Page.printToPDF");
  const putRight = textOfSheets(Buffer.from(second.data, "base64")).join("").replace(stamp, "");
  assert.match(putRight, /UNDONEPAYMENTSSale1\$0\.70Undoneat\d/);
  assert.match(putRight, /COUNTSRecountat.*−\$0\.10dimes:counted29against30Closing−\$89\.90/);
});
