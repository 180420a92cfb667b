# Snack Till

This is a touch till for volunteers at a small snack counter. It knows every bill and coin in its drawer, makes change from just those, and shows at closing whether the cash is right. It runs in a browser with no server, and is written in Stet, whose pages are experimental.

## Running a day

Run `stet run` in this folder, and open http://127.0.0.1:8080. **Use just one tab,** and print the reports that matter, since everything is saved in that browser only. Here is a short day to try on a new till.

1. **Count the drawer.** Tap "Try a sample drawer", and then "Open with $90.00". On a real day, you'd enter how many of each bill and coin there are.
2. **Ring up a sale.** Tap Pizza slice and Soda, and then "Pay $4.15".
3. **Tap the money that's handed over,** which is a $10 bill. The change is $5.85: a $5 bill, 3 quarters and a dime. The till also gives advice: "Ask for 1 quarter. Their change would be $6.10, in 3 pieces."
4. **Take their quarter,** and tap "Add it". The change is now a $5 bill, a $1 bill and a dime.
5. **Give the change,** and tap "Complete sale". The till says that $94.15 is in the drawer.
6. **Count the drawer again.** Go to Close, and enter 3 $10 bills, 5 $5 bills, 24 $1 bills, 41 quarters, 29 dimes, 30 nickels and 50 pennies. Tap "Close the till", and then "Close it".
7. **Read the report.** It says "Balanced", with $4.15 of sales, $10.25 taken and $6.10 given back. "Print the report" sends it to a printer.

During the day, **Sell** can also void a line, void a sale or park it for later. **Drawer** moves money without a sale, or recounts it. **Journal** lists the day's sales, refunds them and undoes their payments. **Products** sets up the keys, and **Reports** keeps every closed day.

## What is proved, and what is only tested

The till's main promises are proved. It never proposes change that the drawer doesn't hold, and it finds exact change whenever the drawer can make it. Expected cash always adds up, and voided lines stay on the record. Each rule below that's marked **Proved** holds of the code in site/src/rules, for any call that returns.

Nothing else is more than tested. That includes what the screens draw, what their buttons pass to the rules, saving, reloading, several tabs and printing. It also includes what each piece is worth, which kinds are odd money, and which extra pieces the till may ask for. Chromium is the only browser that has been tried, with no real phone or printer.

    stet prove --thorough           # proves the claims
    stet test --thorough --scripts  # runs the tests, some of which need Chromium and Node

## The rules

### Money and entries

- The money is US dollars, from the penny to the $100 bill, and a *piece* is one bill or coin. There's no tax. The till notes card amounts, but doesn't talk to a card reader.
- A count is a whole number from 0 to 9,999, and a blank means none. Moves and sales can take a kind past 9,999, and a recount then starts with that field refused.
- While a count or the card amount is mistyped, its opening, closing, recount, move or payment can't be recorded, and a message by the main button names the field. That goes for both sides of a move.
- The figures on the screen leave a mistyped entry out, and another tab shows its field as blank. A reload blanks the field. So does a visit to another screen, except in a move or a recount.
- **Proved,** in app.stet: closing a day, recording a recount, "Clear the count" and removing a product each come after a yes in a dialog. That declining changes nothing is only tested.

### Sales and payments

- **Proved:** A sale can be voided, parked or resumed just when it's unpaid, and only such a sale's lines can be voided one by one. A void takes off those lines and no others. Parking and resuming change no sale's lines or total.
- **Proved:** An unpaid sale's payment, by cash, card or both, is accepted just when it comes to the total, the card isn't charged more than that, and the drawer holds its change. It's then the latest payment, whatever the clock says.
- **Proved:** The amounts for "Still to pay", "Rest on card" and change that the drawer can't make are exact.
- Journal's search goes by a row's number, time, items and status, as they're shown. A row has to have every word that's typed, so "2" also finds a sale at 9:24.

### Change and advice

The customer's money goes into the drawer first, so it can be part of their own change. On a wide screen, the pieces to give back light up in the drawer.

- **Proved:** Change is exact, so it's never rounded, and the drawer holds it. If the drawer can make it at all, the till finds it, in the fewest pieces unless odd money is kept. The change that's worked out is accepted, is what's recorded, and is what leaves the drawer. All of that goes for a refund too.
- A customer can donate all of their change, or the odd cents that the drawer can't make. The report shows that apart from sales. It's **proved** that a donation of odd cents is the smallest that works.
- Advice asks for a *handful* of at most four pennies, nickels, dimes, quarters or $1 bills. A handful *helps* if it makes change possible, or if fewer pieces then cross the counter. Which one is asked for when several would help is only tested.
- **Proved:** Advice only asks for a handful that helps. It's given whenever one would make change possible, and a refund is offered then too. It's also given whenever one would save pieces, though while odd money is kept, that's proved only where the new change would have no odd money.
- **Proved:** Advice never calls a customer's own money change, and hands those pieces back instead. The change that it names is in the drawer without their money, and has no kind of piece that they'd be paying with.
- The till then asks for the handful instead of their pieces, and "Swap it" does both in one tap. Money that's handed back is neither cash taken nor cash given back.
- **Proved:** A customer who follows advice gets the amount that they were told, in no more pieces. That they get the very pieces it counted on is only tested.

### Odd money

Odd money is $2 bills, dollar coins and half dollars. The switch "Keep odd money for the bank", on Drawer, starts off. It outlasts a reload, is the same in every tab, and takes effect at once, also for a payment that's under way. Customers can still pay with odd money, which is counted, moved and undone like any other.

It's **proved** that setting the switch changes nothing else in the till, and that no other step changes it, even closing or opening. These rules hold while it's on.

- **Proved:** If the other kinds can make the change or a refund, the till gives the fewest pieces of those, and passes over even the customer's own odd money. If they can't, it gives the fewest pieces of any kind, which may not be the fewest odd ones.
- That last resort is the same as with the switch off. If the drawer can make the amount with odd money, nobody is asked for a coin just to keep that money. Nor is anyone asked for a larger donation to keep it.
- Advice counts pieces as change does. It turns to odd money only if the other kinds can't make the change, and then it first tries handing back the customer's own.
- **Proved:** Advice does without odd money whenever a handful helps that way, even a larger handful. It never brings odd money into change that had none, and names the drawer's only if, even with the customer's money and the handful, the new change can't be made without it.
- So when the drawer can't make the change or a refund at all, the till may ask for more coins so as to keep odd money. With only a half dollar and a $1 bill in the drawer, a $2 bill for a Coffee brings a request for 3 quarters, and not for 1.

### Refunds and undone payments

A refund is of a whole sale, on the same day, and goes back as it was paid. "Undo payment" is under "Last sale" and on a paid sale's receipt. It asks first, says why if it's refused, and otherwise goes to Sell.

- **Proved:** A paid sale's refund is accepted just when it reverses the payment and the drawer holds it. It voids that sale's lines, and changes no other sale.
- **Proved:** A payment can be undone just when it still stands, no recount has been recorded since, and the drawer with the change back in holds the pieces that were taken. Those very pieces move, and no other sale changes. The sale returns to the counter unpaid with the same lines, so any sale that was there is parked.
- **Proved:** Undoing a payment straight after it always works. The drawer, the sale's lines and the day's totals are then just as they were before it.
- An undone payment stays on its receipt, marked "Undone". The report lists those by sale, as it does voided lines.

### Moves and recounts

Money that's moved without a sale counts as cash taken or given back, and has its own lines on the report.

A recount starts from what the till holds. Correct any counts, leaving out money from an unfinished payment, and name whoever is taking over. A blank keeps the same volunteer. It can be recorded with no difference.

- **Proved:** Expected cash is the opening count, plus cash taken, minus cash given back. The till holds that plus what recounts found, in total and for each kind of piece.
- **Proved:** A recount is accepted just when it began from what the till holds now. The till then holds just what was counted. Expected cash, the sales and a half-finished closing count don't change.
- A payment that's under way goes by the recount. Expected cash can later fall below zero.
- If what the till holds changes first, the recount starts over, says why, keeps the name that was typed, and takes down its question. A sale that leaves the drawer as it was, such as one by card, doesn't disturb it.
- A recount that isn't recorded outlasts a visit to another screen or to a move, but not a reload or the day.

### The closing count

- **Proved:** A closing count begins with its first entry since it was last empty. It's found out of date just when the till now holds other pieces than it did then, and other pieces than were counted.
- **Proved:** If the drawer was counted right and a sale is then paid for, the count is found out of date, or else still comes to what the till holds. It isn't found so before that payment.
- While it's out of date, Close and its question say "The drawer has changed since this count was begun. Count it again." The warning outlasts a reload, in every tab. It blocks nothing, changes no figure, and isn't on the report. It goes piece by piece, so a count can be "Balanced" and still have it.
- **The till can't tell whether you've really counted again.** Clearing the count and typing the same numbers ends the warning. Counting again without clearing doesn't, unless the count then matches.
- A count is empty whenever Close says "Nothing is counted yet." So a zero or a mistyped entry doesn't begin one, and blanking or mistyping its only number ends one.

### Closing and reports

Closing shows that day's report, and doesn't open the print dialog.

- **Proved:** An open day closes unless its figures have changed since the volunteer saw them. Closing voids every unpaid sale, and changes no other. The day's difference is the counted cash minus the expected cash, and the pieces to count again are just those that differ from what the till holds.
- **Proved:** A recount never hides a loss, since the differences of a day's recounts and its closing add up to the day's. They're listed in the order recorded, each with who was on the till up to it.
- That list is under "Counts", on a day with recounts. "On the till" names the day's volunteers in order. It leaves out one who gave no name, and doesn't repeat one who took over from themselves.
- **Proved:** The report lists each voided line once, and no other line as voided. Sales plus voids come to all that was rung up.
- **Proved:** Sales, donations, card and the cash totals each match the record, and leave out undone payments. The items sold have their true quantities, and add up to the total of sales. Sales plus donations equal cash plus card.

### The record

- **Proved:** No line is removed from a day, and a voided line never changes, even at closing.
- **Proved:** The opening count, moves, recounts and undone payments are never changed or removed. Any other payment still stands, or is kept as it was made when it's refunded or undone.
- **Proved:** No step drops the open day or any of its record, and opening a day never replaces one that's open. But no proof stops state/till.stet from saving a fresh till over the old one.
- **Proved:** The till holds a closed day until it's told that the day's report is stored, and a new report never replaces one that the till has read. That the report is on disk by then is only tested.

### Saving

- Clearing the browser's site data erases the record. There's no backup but printing.
- A reload keeps sales and a half-finished count. It drops a payment or a move that wasn't completed, though those outlast a visit to another screen.
- If storage is full, the till keeps a warning up, goes on selling, and tries to save again every two seconds. A new day can open meanwhile. A reload asks first, and it or a crash loses the sales and voids that weren't saved.
- If a day's report was stored but its closing wasn't, a reload finds the day still open. Closing it again adds a second report, and both are kept, since each may have sales that the other lacks. Each is marked "Closed more than once", in the list, on the report and in print, and their sales shouldn't be added together.
- Reports are taken to be of one day when they have the same opening time and the same opening count, piece for piece. So two days that share both, as they could if the clock were stuck, are marked too.
- A saved day is checked each time that it's read. If the day in the till doesn't add up, it's set aside with the switch for odd money, the page says so, and there's no way to restore it. A filed report that doesn't add up is left out of Reports, which says how many are. If the products can't be read, the samples take their place, under a warning.
- Days that an older release saved keep their figures. A closing count that it saved without its beginning is never found out of date.
- Going back to an older release drops any saved field that it doesn't know. That can include what the till held when a closing count began, the switch for odd money, undone payments, recounts and a closed day that's waiting to be filed. A release without recounts can't read a day whose recounts changed the drawer.

### Several tabs

- Every tab may sell, but two that save within a few milliseconds can lose one change.
- If one tab has changes that it couldn't save, and another then saves, the first can never save again. It says so, and closing the day there files its report, but the two records aren't merged.
- If another tab changes a sale or takes it off the counter, its payment starts over. A button that was shown for a sale, such as "Undo payment", is refused once that sale has changed. Nor is a count cleared if another tab has changed it meanwhile.

### Taps and small screens

- For 0.7 seconds after "Add it" or "Swap it", a tap where that button was does nothing, whatever is there by then. Nor do the next advice and "Keep the change" work, wherever they are. Other buttons do. The donation buttons have no such guard of their own.
- However the page is scrolled, a tap on a product key, a money key, "+" or "−" leaves those keys where they are. On a phone, that can leave some empty space below the till roll. It's tested in windows from 320×568 to 1180×820.
- So a warning about saving comes or goes only once two seconds have passed without such a tap, or when a button elsewhere is pressed, other than one on the till roll. The notice that a save failed shows at once, and can cover a key at the bottom of the window.
- Recounting, undoing and the switch for odd money fit a 390×800 phone. It also shows the change and the advice without scrolling, with up to two kinds of money handed over. More kinds, a warning, or a smaller or sideways phone can take a scroll, and "Complete sale" works meanwhile.

## The code

| Folder | What it has |
|-|-|
| site/src/rules | The plain types and functions, with their claims. |
| site/src/state | What's saved, and the payment that's under way. |
| site/src/screens | The screens. |
| site/src/parts | The views that they share. |
| site/src/taps | The guards for taps. steady.stet lists them all. |
| site/src/support | The helpers that the tests share. |
| test | The scripts that tap the built site's keys, press both Print buttons, and read a long report back from a PDF. |

In rules/, the claims about change and advice are in change.stet, tender.stet, refund.stet and advice.stet. Those about sales and the record are in sale.stet, shift.stet, books.stet and filing.stet, and those about counts and reports are in comparing.stet, closing.stet, turns.stet and totals.stet. promises.stet has the ones that take several steps. It makes the same calls as the screens, but no proof says so.

Tests are beside the code that they check, and those of the whole page are at the top of site/src. The first in whole_day.tests runs the day above.

The search for change tries only two counts of each piece: as many as fit, and one fewer. change_proof.stet shows why that's enough. It depends on the values of US money, so another currency needs that proof redone.

The page uses Stet's look, icons, tabs, dialog, toasts, data_table and sortable. It leaves out shortcuts, since a till is worked by touch. Tickets and reports don't use data_table, since they're receipts in a fixed order, with nothing to sort or filter.
