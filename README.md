# Snack Till

A touch till for a small counter. It knows every bill and coin in its drawer, makes change from just those, and reconciles at closing. It runs in the browser with no server, and is written in Stet, whose pages are experimental.

    stet run                        # serves it at http://127.0.0.1:8080
    stet prove --thorough           # proves the claims
    stet test --thorough --scripts  # runs the tests, a few of which need Chromium and Node

## Using it

1. **Open.** Count the drawer, or tap "Try a sample drawer".
2. **Sell.** Tap products. You can void a line, void the sale, or park it for later.
3. **Pay.** Tap the money that's handed over, a card, or both. The till shows the pieces to give back, and lights them up in the drawer on a wide screen. If an extra coin would help, it says which to ask for.
4. **Close.** Count the drawer again. The report has the sales, the voided lines and any difference, and a button sends it to a printer.

**Drawer** moves money without a sale or recounts it, **Journal** lists the day's sales, refunds them and undoes their payments, **Products** sets up the keys, and **Reports** keeps every closed day.

Everything is saved in this browser only, so clearing its site data erases the record. There's no backup but printing, and no way to restore a day that's been set aside as damaged. The till notes card amounts, but doesn't talk to a card reader.

Journal's search goes by a row's number, time, items and status, as they're shown. A row has to have every word that's typed, so "2" also finds a sale at 9:24.

## Tapping

- For 0.7 seconds after "Add it" or "Swap it", a tap where that button was does nothing, whatever is there by then. Nor do the next advice and "Keep the change" work, wherever they are. Other buttons do.
- However the page is scrolled, a tap on a product key, a money key, "+" or "−" leaves those keys where they are. On a phone, that can leave some empty space below the till roll.
- So a warning about saving comes or goes only once two seconds have passed without such a tap, or when a button elsewhere is pressed, other than one on the till roll. The notice that a save failed shows at once, and can cover a key at the bottom of the window.
- A small or sideways phone can take a scroll to see the change, and "Complete sale" works meanwhile.

## When the drawer changes during the closing count

A closing count begins with its first entry since it was last empty. While the till holds other pieces than it did then, and the count doesn't match what it holds now, Close says "The drawer has changed since this count was begun. Count it again." So does the question before closing. The warning outlasts a reload, in every tab. It blocks nothing, changes no figure, and isn't on the report.

- **The till can't tell whether you've really counted again.** Clearing the count and typing the same numbers ends the warning. Counting again without clearing doesn't end it, unless the count then matches.
- Both comparisons go piece by piece, so a count can be "Balanced" and still have the warning.
- A count is empty whenever Close says "Nothing is counted yet." So a zero or a mistyped entry doesn't begin one, and blanking or mistyping its only number ends one.
- A count that was saved by a release without this warning gets none.

## Putting the till right

**Recount,** on Drawer, starts from what the till holds. Correct any counts, leaving out money from an unfinished payment, and name whoever is taking over. A blank keeps the same volunteer. Recording asks first, and needs no difference.

- The till then holds just what was counted, also for a payment that's under way. Expected cash doesn't move, and can later fall below zero.
- If what the till holds changes first, the recount starts over and says why. It never touches a half-finished closing count.
- Closing gives the whole day's difference. The pieces to count again are those that differ from what the till holds.
- On a day with recounts, "Counts" lists each one and then the closing, with who was on the till up to it. Their differences add up to the day's. "On the till" names the day's volunteers in order.

**Undo payment** is under "Last sale" and on a paid sale's receipt, and asks first. The very pieces that were given come back, those that were taken leave, and the sale returns to the counter unpaid. Any sale that was there is parked.

- It's refused if there's been a recount since the payment, if the drawer with the change back in lacks the pieces that were taken, or if the sale has changed.
- An undone payment counts in no total. It stays on its receipt, marked "Undone", and the report lists it.

A recount or an undone payment is never changed or removed.

## Keeping odd money for the bank

Odd money is $2 bills, dollar coins and half dollars. **Keep odd money for the bank,** on Drawer, starts off. It stays as it's set through a reload, closing and the next day, and is the same in every tab. It takes effect at once, also for a payment that's under way. Setting it moves no money, and changes no sale or report.

While it's on, change and refunds pass over odd money, even the customer's own, and take the fewest pieces of the other kinds. Advice counts pieces in the same way. Customers can still pay with odd money, which is counted, moved and undone like any other.

**Odd money is still given when the other kinds can't make the amount.** SPEC.md says that the till finds exact change whenever the drawer can make it, and the owner has confirmed this last resort and these three decisions about it.

- The change or the refund is then the same as with the switch off: the fewest pieces, which may not be the fewest odd ones.
- If the drawer can make the amount with odd money, nobody is asked for a coin just to keep that money. Nor is anyone asked for a larger donation to keep it.
- Advice turns to odd money only if the other kinds can't make the change, and no extra coin helps with them. It first tries handing back the customer's own. It counts on the drawer's only if, even with theirs and the extra coins, the change can't be made without it.

So when the drawer can't make the change or a refund at all, advice may ask for more coins so as to keep odd money. With only a half dollar and a $1 bill in the drawer, a $2 bill for a Coffee brings a request for 3 quarters, and not for 1.

## Where the brief was silent

- The money is US dollars, from the penny to the $100 bill. There's no tax.
- A count is a whole number from 0 to 9,999, and a blank means none. While a count or the card amount is mistyped, its opening, closing, recount, move or payment can't be recorded, and a message by the main button names the field. That goes for both sides of a move.
- The figures on the screen leave a mistyped entry out, and another tab shows its field as blank. A reload blanks its field, and so does a visit to another screen, except in a move or a recount.
- "Clear the count" and a product's "Remove" ask first. Declining changes nothing, and a count isn't cleared if another tab has changed it meanwhile.
- The customer's money goes into the drawer first, so it can be part of their own change.
- An extra coin *helps* if it makes change possible, or if fewer pieces then cross the counter. The till asks for at most four pennies, nickels, dimes, quarters or $1 bills.
- Advice never calls a customer's own money change. Where it would, the till asks for the extra pieces instead of theirs, and "Swap it" does both in one tap. Money that's handed back is neither cash taken nor cash given back.
- Change is never rounded. A customer can donate all of it, or the odd cents that the drawer can't make, and the report shows that apart from sales.
- Money that's moved without a sale counts as cash taken or given back, and has its own lines on the report.
- A refund is of a whole sale, on the same day, and goes back as it was paid. Its lines become voided, and so do those of a sale that's unpaid at closing.
- Undoing a payment goes to Sell, where the sale is waiting. The report lists undone payments by sale, as it does voided lines.
- A recount that isn't recorded outlasts a visit to another screen or to a move, but not a reload or the day. When it starts over, it keeps the name that was typed, and takes down its question. A sale that leaves the drawer as it was, such as one by card, doesn't disturb it.
- Moves and sales can take a kind past 9,999. A recount then starts with that field refused, as any count over 9,999 is.
- "On the till" leaves out a volunteer who gave no name, and doesn't repeat one who took over from themselves.
- Closing shows the report, and doesn't open the print dialog. A button does that.
- A reload keeps sales and a half-finished count. It drops a payment or a move that wasn't completed, though those outlast a visit to another screen.
- Every tab may sell, but **use just one tab.** If one has changes that it couldn't save, and another then saves, the first can never save again. It says so, and closing the day there files its report, but the two records aren't merged. Two tabs that save within a few milliseconds can also lose one change.
- If another tab changes a sale or takes it off the counter, its payment starts over. A button that was shown for a sale is refused once that sale has changed.
- If storage is full, the till keeps a warning up, goes on working, and tries to save again every two seconds. A reload before that succeeds asks first, and then goes back to what was last saved. A new day can open meanwhile, and the till holds each closed day until its report is safely stored.
- Selling goes on under that warning, so a crash, or a reload that's confirmed, loses the sales and voids that weren't saved.
- If a day's report was stored but its closing wasn't, a reload finds the day still open. Closing it again adds a second report, and both are kept, since each may have sales that the other lacks. Each is marked "Closed more than once", in the list, on the report and in print, and their sales shouldn't be added together.
- Reports are taken to be of one day when they have the same opening time and the same opening count, piece for piece. So two different days that share both, as they could if the clock were stuck, are marked too.
- Going back to an older release drops any saved field that it doesn't know, which can include what the till held when a closing count began, the switch for odd money, undone payments, recounts and a closed day that's waiting to be filed. It can't read a day whose recounts changed the drawer, since that no longer adds up.

## The rules, and what's proved

The rules in these tables are proved of the code in site/src/rules, for any call that returns. The proofs don't cover the screens or saving, which are only tested.

### Change and advice

Here the drawer includes the money that the customer has handed over. A *handful* is the few extra pieces that the till may ask for.

| Rule | Where |
|-|-|
| Change is exact, and the drawer holds it. The same goes for a refund. | change.stet, tender.stet, refund.stet |
| If the drawer can make the change or a refund at all, the till finds it, in the fewest pieces. While odd money is kept, it uses the fewest of the other kinds, if they can make the amount. | change.stet, tender.stet, refund.stet |
| The change or the refund that's worked out is accepted, is what's recorded, and is what leaves the drawer. | promises.stet |
| The amounts for "Still to pay", "Rest on card" and change that the drawer can't make are exact. | tender.stet |
| A donation of odd cents is the smallest that works. | advice.stet |
| Advice only asks for a handful that makes change possible or saves pieces. It's given whenever a handful would make change possible, and a refund is offered then too. | advice.stet, refund.stet |
| Advice is also given whenever a handful would save pieces. While odd money is kept, that's proved only where the new change would have no odd money. | advice.stet |
| While odd money is kept, advice does without it whenever a handful helps that way, even a larger handful. It never brings odd money into change that had none, and names it only if the new change can't be made without it. | advice.stet |
| Advice hands back the customer's own pieces that would have been in their change. The change that it names is in the drawer without their money, and has no kind of piece that they'd be paying with. | advice.stet, promises.stet |
| A customer who follows advice gets the amount that they were told, in no more pieces. | promises.stet |
| Setting the switch for odd money changes nothing else in the till. No other step changes the switch, even closing or opening. | books.stet |

### Sales

| Rule | Where |
|-|-|
| An unpaid sale's payment is accepted just when it comes to the total, the card isn't charged more than that, and the drawer holds its change. It's then the latest payment, whatever the clock says. | shift.stet, sale.stet |
| A sale can be voided, parked or resumed just when it's unpaid, and only such a sale's lines can be voided one by one. A void takes off those lines and no others. Parking and resuming change no sale's lines or total. | shift.stet |
| A paid sale's refund is accepted just when it reverses the payment and the drawer holds it. It voids that sale's lines, and changes no other sale. | shift.stet |
| A payment can be undone just when it still stands, no recount has been recorded since, and the drawer with the change back in holds the pieces that were taken. Those very pieces move, the sale is unpaid on the counter with the same lines, and no other sale changes. | shift.stet, promises.stet |
| Undoing a payment straight after it always works. The drawer, the sale's lines and the day's totals are then just as they were before it. | promises.stet |

### Counting and closing

| Rule | Where |
|-|-|
| Expected cash is the opening count, plus cash taken, minus cash given back. The till holds that plus what recounts found, in total and for each kind of piece. | shift.stet |
| A recount is accepted just when it began from what the till holds now. The till then holds just what was counted. Expected cash, the sales and a half-finished closing count don't change. | shift.stet, books.stet |
| A recount never hides a loss: the differences of a day's recounts and its closing add up to the counted cash minus the expected cash. They're listed in the order recorded, each with who was on the till up to it. | turns.stet |
| An open day closes unless its figures have changed since the volunteer saw them. Closing voids every unpaid sale, and changes no other. The difference is the counted cash minus the expected cash, and the pieces to count again are just those that differ from what the till holds. | books.stet, closing.stet |
| A closing count keeps what the till held at its first entry, until it's empty again. It's found out of date just when the till now holds other pieces than those, and other pieces than were counted. | books.stet |
| If the drawer was counted right and a sale is then paid for, the count is found out of date, or else still comes to what the till holds. It isn't found so before that payment. | promises.stet |
| The report lists each voided line once, and no other line as voided. Sales plus voids come to all that was rung up. | totals.stet |
| Sales, donations, card and the cash totals each match the record, and leave out undone payments. The items sold have their true quantities, and add up to the total of sales. Sales plus donations equal cash plus card. | totals.stet |

### Keeping the record

| Rule | Where |
|-|-|
| No line is removed from a day, and a voided line never changes, even at closing. | shift.stet, closing.stet, books.stet |
| The opening count, moves, recounts and undone payments are never changed or removed. Any other payment still stands, or is kept as it was made when it's refunded or undone. | shift.stet, closing.stet, books.stet |
| No step drops the open day or any of its record, and opening a day never replaces one that's open. | books.stet |
| The till holds a closed day until it's told that the day's report is stored. A new report never replaces one that the till has read. | books.stet, filing.stet |

### Other checks

It's also proved, in app.stet, that closing a day, recording a recount, "Clear the count" and removing a product each come after a yes in a dialog.

The search for change tries only two counts of each piece: as many as fit, and one fewer. change_proof.stet shows why that's enough. It depends on the values of US money, so another currency needs that proof redone.

A saved day is checked at run time, as it's read. If the day in the till doesn't add up, it's set aside, with the switch for odd money, and the page says so. A filed report that doesn't is left out of Reports, which says how many are. If the products can't be read, the samples take their place, under a warning.

### Only tested

- What each piece is worth, which kinds are odd money, and which handfuls the till may ask for.
- What the page draws, and that each button passes the right values to the rules. promises.stet makes the same calls as the screens, but no proof says so.
- Saving, reloading, using two tabs, and filing closed days, even while storage is full, and that a report is on disk before the till lets go of its day. No proof stops state/till.stet from saving a fresh till over the old one.
- That nothing is recorded while one of its fields is mistyped, and what the message then says.
- That a recount starts over when the drawer changes, that undoing a payment asks first, and the reason that's shown for a refusal.
- The names under "On the till", and the undone payments that a receipt and a report list.
- That days saved before there were recounts keep their figures.
- That a double tap on "Swap it" or "Add it" does just what one tap does.
- That product keys, money keys, "+" and "−" stay put while they're tapped. That's tried in Chromium, in windows from 320×568 to 1180×820, and on no real phone.
- That Close and its question show the warning for a count that's out of date, also after a reload and in another tab, and that the report doesn't.
- What Journal's search finds, and how it sorts by time.
- That the switch for odd money starts off, outlasts a reload, and reaches other tabs and a payment that's under way.
- That following advice gives the very pieces that it counted on, and that advice which saves pieces by using odd money is found while it's kept.
- That recounting, undoing and the switch fit a 390×800 phone.
- Which reports are marked "Closed more than once".
- That a 390×800 phone shows the change and the advice without scrolling. That's tried with up to two kinds of money handed over. More kinds, a warning or a smaller screen can still take a scroll.
- That a button changes only the sale that it was shown for, and that closing shows that day's report.
- The order of a ticket's lines, and which handful is asked for when several would help.
- Printing. Both Print buttons are pressed in the built site, and a report of several sheets is read back from Chromium's PDF. No other browser has been tried, and no real printer.

## The code

In site/src, rules/ has plain types and functions, state/ has what's saved and what's under way, screens/ has the screens, and parts/ has the views that they share. test/ has the scripts that print from the built site and tap its keys.

The page uses Stet's look, icons, tabs, dialog, toasts, data_table and sortable. It leaves out shortcuts, since a till is worked by touch. Tickets and reports don't use data_table, since they're receipts in a fixed order, with nothing to sort or filter.
