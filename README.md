# Snack Till

A touch till for a small counter. It knows every bill and coin in its drawer, makes change from just those, and reconciles at closing. It runs in the browser with no server, and is written in Stet, whose pages are experimental.

    stet run                        # serves it at http://127.0.0.1:8080
    stet prove --thorough           # proves the claims
    stet test --thorough --scripts  # runs the tests, a few of which need Chromium

## Using it

1. **Open.** Count the drawer, or tap "Try a sample drawer".
2. **Sell.** Tap products. You can void a line, void the sale, or park it for later.
3. **Pay.** Tap the money that's handed over, a card, or both. The till shows the pieces to give back, and lights them up in the drawer on a wide screen. If an extra coin would help, it says which to ask for.
4. **Close.** Count the drawer again. The report has the sales, the voided lines and any difference, and a button sends it to a printer.

**Drawer** moves money without a sale, **Journal** lists the day's sales and refunds them, **Products** sets up the keys, and **Reports** keeps every closed day.

Everything is saved in this browser only, so clearing its site data erases the record. The till notes card amounts, but doesn't talk to a card reader.

## Where the brief was silent

- The money is US dollars, from the penny to the $100 bill. There's no tax.
- The customer's money goes into the drawer first, so it can be part of their own change.
- An extra coin *helps* if it makes change possible, or if fewer pieces then cross the counter. The till asks for at most four pennies, nickels, dimes, quarters or $1 bills.
- Change is never rounded. A customer can donate all of it, or the odd cents that the drawer can't make, and the report shows that apart from sales.
- Money that's moved without a sale counts as cash taken or given back, and has its own lines on the report.
- A refund is of a whole sale, on the same day, and goes back as it was paid. Its lines become voided, and so do those of a sale that's unpaid at closing.
- A reload keeps sales and a half-finished count. It drops a payment that wasn't completed.

## The rules, and what's proved

These are proved of the code in site/src/rules, for any call that returns.

| Rule | Where |
|-|-|
| Change is exact, and the drawer holds it. | change.stet, tender.stet |
| If the drawer can make the change at all, the till finds it, in the fewest pieces. | change.stet, tender.stet |
| The change in a suggestion or a refund is in the drawer too. A suggestion always helps, and one is made whenever a handful on the till's list would. That list is only tested. | advice.stet, refund.stet |
| Expected cash is the opening count, plus cash taken, minus cash given back, in total and for each kind of piece. The opening count and earlier payments are never rewritten. | shift.stet |
| An unpaid sale's payment is accepted just when it comes to the total, the card isn't charged more than that, and the drawer holds its change. | shift.stet, sale.stet |
| No line is removed from a day, even by closing it, and a voided line never changes. The report's list of voided lines leaves none out. | shift.stet, closing.stet, totals.stet |
| The report's cash totals match the record, and sales plus donations equal cash plus card. | totals.stet |

The search for change tries only two counts of each piece: as many as fit, and one fewer. change_proof.stet shows why that's enough. It depends on the values of US money, so another currency needs that proof redone.

These are only tested:

- What each piece is worth, what the page draws, and that each button passes the right values to the rules.
- Saving, reloading, using two tabs, and keeping closed days. A saved day is checked as it's read, and set aside if it doesn't add up.
- Grouping lines, the list of items sold, and the difference at closing.
- Which suggestion is chosen when several would help, and that a donation of odd cents is the smallest that works.

The Print buttons have no test. The report's print layout was checked by eye.

## The code

In site/src, rules/ has plain types and functions, state/ has what's saved and what's under way, screens/ has the screens, and parts/ has the views that they share.

The page uses Stet's look, icons, tabs, dialog, toasts, data_table and sortable. It leaves out shortcuts, since a till is worked by touch. Tickets and reports don't use data_table, since they're receipts in a fixed order, with nothing to sort or filter.
