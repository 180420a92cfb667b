# Reviews

## 2027-01-08, at eaa2815

I drove the built site in Chromium, at desktop, tablet and phone sizes, with no real phone or printer.

- 99 random days (868 payments) from sparse drawers, with the switch on and off, and with advice, donations, refunds, undoing, moves, recounts and reloads. The change, the drawer and the report's totals always agreed with a separate model.
- Double taps on the main buttons, mistyped numbers in four languages, long and odd names, Journal's search, printing to PDF, and a day of 1,200 sales.
- Two tabs, full storage, a killed browser, a saved day that's cut short or altered, and an older release.

### Bugs

**1. A double tap on "Add it" or "Swap it" also follows the next advice, so the customer loses the change that they were told.**

- Input: open with the sample drawer, ring up a Donut ($1.35), and tap $5. The till says "Ask for 1 quarter and 1 dime. Their change would be $4.00, in 4 pieces." Double-tap "Add it", and complete the sale.
- Right answer: $5.35 taken and $4.00 given, as after one tap. The ticket says that a customer who follows advice gets the amount that they were told, and README.md says so too.
- What it did: it showed "Change $0.00", and recorded a $1 bill, a quarter and a dime as taken, with nothing given. The $5 was gone from the payment, with no warning. A volunteer who trusts the screen keeps $4.00 of the customer's. One who gives the $4.00 leaves the till counting five $1 bills that aren't there, and missing a $5 that is.
- Likewise, for a Lollipop and a $5, "Swap it" promises $0.71 for a $1 bill. A double tap records a quarter and a nickel taken, and $0.01 given.
- Both were seen at 1280×800 and 390×800, with the taps about 0.1 and 0.25 seconds apart. The Donut does the same with the switch on.

**2. Minor: Journal's search doesn't find a time that it shows, and matches a date that it doesn't show.**

- Input: on January 8, 2027, sell a Water, an Apple and a Cookie, which Journal listed at 5:36 AM. Search for "5:36", and then for "2".
- Right answer: all three sales, and then only sale 2, going by what the rows show. That's how a volunteer would look for a sale to refund.
- What it did: "5:36" found nothing, and "2" found all three. So did "2027" and "Jan", which are in no row.

### For the owner to decide

README.md names each of these, or a test shows that it's meant. I saw each one.

1. **Should a customer be asked for more coins to keep odd money?** Open with a half dollar and a $1 bill, and take a $2 bill for a Coffee. With the switch off the till asks for 1 quarter, and with it on for 3. A refund of $0.25 from that drawer does the same, and offers no other way. README.md says "Nobody is asked for a coin … just to keep odd money", but its next line allows this.
2. **Should the last resort give as little odd money as it can?** With the switch on, open with a half dollar, a $2 bill and five $1 bills, and take $5 for a Popcorn. The change has both odd pieces, though three $1 bills and the half dollar would do.
3. **Should a closing count warn that money has moved since it was typed?** Count a balanced drawer on Close, sell a Water for a $1 bill, and go back. It says "Short by $1.00" with no hint why, and that would go on the report.
4. **Should a second tab be allowed to sell?** Two tabs that tapped at the same instant 20 times kept 20 of their 40 lines, with no warning. And a tab that couldn't save never saves again once another has, so its sale is missing from the other's drawer.
5. **Should selling go on while storage is full?** A confirmed reload loses those sales, and can leave two overlapping reports of one day. The till does warn of both.
6. **Should a day that's been set aside be recoverable?** A damaged day, or a recounted one that's opened in a release from before recounts, gets a warning. But no screen shows or restores its sales and voids.

## 2027-01-08, a second review, at 03fa135

The code is the same as above, so those bugs and questions still stand. I drove the built site in Chromium with emulated touch, and had no real phone.

- 60 random days (1,295 payments, 614 of them part card), with prices changed in mid-sale, parking, voids, advice, refunds and undoing. The drawer and the report's items and totals always agreed with a separate model.
- Repeated taps on a page that's been scrolled, double taps and a held Enter on dialogs, and phones that are small or on their side.
- Products: mistyped prices in five locales, two with one name, dragging by touch, 40 of them, and none.
- A year of reports with 300 sales each, 9,999 of every piece, and a day that crosses midnight and the end of daylight saving.
- The Back button, a frozen tab, plain HTTP, blocked storage, and a tap just after reopening a killed browser. None lost a sale that had been saved.

### Bugs

Both are on a phone, and begin by opening with the sample drawer. Each repeated tap is on the same spot of the screen.

**1. Once the page is scrolled down, a tap can move the keys, so the next tap rings up another product or takes a bill for a coin.**

- Input for products, at 390×800: park an Apple, and sell a Lollipop for a $20. The coins under "Last sale" are cut off, so swipe to the bottom to see them. For the next customer, tap Water twice.
- Right answer: 2 Waters, for $2.00, as it is when the page isn't scrolled.
- What it did: the keys dropped by a row at the first tap. With the taps about 0.7 seconds apart, it rang up a Water and a Chocolate, for $2.20. At about 0.2 seconds it rang up one Water, for $1.00. At 390×664 and 360×640, that happens with no sale parked.
- Input for money, at 390×800: ring up a Lollipop, tap $20, swipe to the bottom, and tap the quarter three times, about 0.7 seconds apart.
- Right answer: $20.75 in cash. The ticket in 9e2f059 says "The money keys must stay put while I tap them", and README.md lists that as tested at this size, with two kinds of money.
- What it did: $120.50, since the third tap landed on the $100 bill. At 390×664, where it takes a scroll to read the advice, a Hot dog, a $10 and two taps on the quarter gave "Change $107.00". Completing that sale recorded a $100 bill as taken and given back.
- The wrong line or bill is shown on the ticket, so a volunteer who reads it can put it right.

**2. Minor: on Close, the first tap on "+" moves the buttons, so the taps after it aren't counted.**

- Input: at 390×800, go to Close with nothing counted, and don't scroll. Tap "+" under the $1 bills four times.
- Right answer: four $1 bills, as on Open, or on Close at 1280×800.
- What it did: it counted one. The drawer dropped by 52 pixels as "Clear the count" appeared, and the other taps landed in the number's field. The $10 bills do the same.

### For the owner to decide

README.md names both of these, and I saw each one.

1. **Should "Complete sale" work while the change is out of sight?** At 320×568 and 844×390, after a Hot dog, an Apple and a $10, the button is in view and the change isn't. At 390×800 with 40 products, "Last sale" is then off the screen too.
2. **Should there be a way to back up the reports?** Clearing the site's data erased the open day and the closed one, and the till went back to Open with no message. Printing each report is the only way to keep a copy.
