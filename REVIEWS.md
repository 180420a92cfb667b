# Reviews

## 2027-01-08, at eaa2815

I drove the built site in Chromium, at desktop, tablet and phone sizes, with no real phone or printer.

- 99 random days (868 payments) from sparse drawers, with the switch on and off, and with advice, donations, refunds, undoing, moves, recounts and reloads. The change, the drawer and the report's totals always agreed with a separate model.
- Double taps on the main buttons, mistyped numbers in four languages, long and odd names, Journal's search, printing to PDF, and a day of 1,200 sales.
- Two tabs, full storage, a killed browser, a saved day that's cut short or altered, and an older release.

### Bugs

**1. A double tap on "Add it" or "Swap it" also follows the next advice, so the customer loses the change that they were told.**

- Input: open with the sample drawer, ring up a Donut ($1.35), and tap $5. The till says "Ask for 1 quarter and 1 dime. Their change would be $4.00, in 4 pieces." Double-tap "Add it", and complete the sale.
- Right answer: $5.35 taken and $4.00 given, as after one tap. The ticket says that a customer who follows advice gets the amount that they were told, and README.md says so too.
- What it did: it showed "Change $0.00", and recorded a $1 bill, a quarter and a dime as taken, with nothing given. The $5 was gone from the payment, with no warning. A volunteer who trusts the screen keeps $4.00 of the customer's. One who gives the $4.00 leaves the till counting five $1 bills that aren't there, and missing a $5 that is.
- Likewise, for a Lollipop and a $5, "Swap it" promises $0.71 for a $1 bill. A double tap records a quarter and a nickel taken, and $0.01 given.
- Both were seen at 1280×800 and 390×800, with the taps about 0.1 and 0.25 seconds apart. The Donut does the same with the switch on.

**2. Minor: Journal's search doesn't find a time that it shows, and matches a date that it doesn't show.**

- Input: on January 8, 2027, sell a Water, an Apple and a Cookie, which Journal listed at 5:36 AM. Search for "5:36", and then for "2".
- Right answer: all three sales, and then only sale 2, going by what the rows show. That's how a volunteer would look for a sale to refund.
- What it did: "5:36" found nothing, and "2" found all three. So did "2027" and "Jan", which are in no row.

### For the owner to decide

README.md names each of these, or a test shows that it's meant. I saw each one.

1. **Should a customer be asked for more coins to keep odd money?** Open with a half dollar and a $1 bill, and take a $2 bill for a Coffee. With the switch off the till asks for 1 quarter, and with it on for 3. A refund of $0.25 from that drawer does the same, and offers no other way. README.md says "Nobody is asked for a coin … just to keep odd money", but its next line allows this.
2. **Should the last resort give as little odd money as it can?** With the switch on, open with a half dollar, a $2 bill and five $1 bills, and take $5 for a Popcorn. The change has both odd pieces, though three $1 bills and the half dollar would do.
3. **Should a closing count warn that money has moved since it was typed?** Count a balanced drawer on Close, sell a Water for a $1 bill, and go back. It says "Short by $1.00" with no hint why, and that would go on the report.
4. **Should a second tab be allowed to sell?** Two tabs that tapped at the same instant 20 times kept 20 of their 40 lines, with no warning. And a tab that couldn't save never saves again once another has, so its sale is missing from the other's drawer.
5. **Should selling go on while storage is full?** A confirmed reload loses those sales, and can leave two overlapping reports of one day. The till does warn of both.
6. **Should a day that's been set aside be recoverable?** A damaged day, or a recounted one that's opened in a release from before recounts, gets a warning. But no screen shows or restores its sales and voids.
