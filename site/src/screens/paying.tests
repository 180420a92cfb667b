import test_tabs { css, open_tab, wait }
import ../support/readings {
  advice, figures, holdings, lines, objection, pile, readout, saved_till,
}
import ../support/steps {
  click_each, close_till, count, offer, open_sample_till, open_till, ring_up, sell,
}

with test_tabs

test "change is picked from what's there, and leaves the drawer when the sale is completed" {
  tab = open_till([("quarters", 4), ("dimes", 5)])
  offer(tab, ["Apple"], ["$1 bill"])
  expect figures(tab) == ["Total $0.70", "Cash $1.00", "Change $0.30"]
  expect pile(tab) == [(:dime, 3)]
  expect tab.texts(css(".money-dime.lit .take")) == ["Take 3"] and tab.count(css(".lit")) == 1
  expect readout(tab) == "In the drawer $1.50"
  tab.click("Complete sale")
  expect readout(tab) == "In the drawer $2.20"
    and holdings(tab) == [(:one, 1), (:quarter, 4), (:dime, 2)]
  expect figures(tab) == ["Paid $0.70", "Change $0.30"] and pile(tab) == [(:dime, 3)]
}

test "a sale can't be completed until it's covered, and a wrong tap can be handed back" {
  tab = open_till([])
  offer(tab, ["Coffee"], ["$1 bill", "$1 bill", "quarter"])
  tab.click("Hand back a $1 bill")
  expect figures(tab) == ["Total $1.75", "Cash $1.25", "Still to pay $0.50"]
  expect tab.is_disabled("Complete sale")
}

test "an extra coin is suggested, and can be added" {
  tab = open_till([("$1 bills", 5), ("quarters", 5), ("dimes", 5), ("nickels", 5)])
  offer(tab, ["Pretzel"], ["$5 bill"])
  expect pile(tab) == [(:one, 2), (:quarter, 3), (:dime, 1), (:nickel, 1)]
  expect advice(tab) == "Ask for 1 dime. Their change would be $3.00, in 3 pieces."
  tab.click("Add it")
  expect pile(tab) == [(:one, 3)] and not tab.is_visible("Add it")
}

test "when there's no exact change, the till says so and offers ways out" {
  tab = open_till([("dimes", 5)])
  offer(tab, ["Cookie"], ["$1 bill"])
  expect tab.is_visible("The drawer can't make $0.15 in change.")
  expect tab.is_disabled("Complete sale") and tab.has_text(css(".advice"), "Ask for 1 nickel.")
  tab.click("They'll donate $0.05")
  expect figures(tab) == ["Total $0.85", "Cash $1.00", "Change $0.10", "Donated $0.05"]
  tab.click("Complete sale")
  expect readout(tab) == "In the drawer $1.40"
}

test "a donation is dropped if more money is handed over" {
  tab = open_till([("quarters", 1)])
  offer(tab, ["Coffee"], ["$2 bill", "“Keep the change”"])
  expect figures(tab).last() == "Donated $0.25"
  tab.click("dime")
  expect figures(tab).last() == "Change $0.35"
}

test "a card pays for all of a sale, or for the rest of it" {
  tab = open_till([])
  sell(tab, ["Soda"], ["Card"])
  offer(tab, ["Hot dog"], ["$2 bill", "Rest on card"])
  expect figures(tab) == ["Total $3.25", "Cash $2.00", "Charge the card $1.25", "Change $0.00"]
  tab.click("Complete sale")
  expect readout(tab) == "In the drawer $2.00"
}

test "a set amount on a card leaves the rest to cash, and can't be over the total" {
  tab = open_till([("quarters", 1)])
  offer(tab, ["Hot dog"], ["$1 bill"])
  tab.type("Or part on card", "3.26")
  expect tab.is_visible("The card can't be charged more than the total.")
    and tab.is_disabled("Complete sale")
  tab.type("Or part on card", "2.50")
  expect figures(tab) == ["Total $3.25", "Cash $1.00", "Charge the card $2.50", "Change $0.25"]
}

test "a payment that's canceled or interrupted leaves no trace" {
  tab = open_till([])
  offer(tab, ["Water"], ["$1 bill"])
  if each(true, false) { tab.click("Cancel payment") } else { tab.reload() }
  tab.click("Pay $1.00")
  expect figures(tab) == ["Total $1.00", "Still to pay $1.00"]
    and readout(tab) == "In the drawer $0.00"
}

test "a sale with every line voided can't be paid for" {
  tab = open_till([])
  ring_up(tab, ["Water"])
  tab.click("Void one Water")
  expect tab.is_disabled("Pay $0.00")
}

test "two tabs can't both take payment for one sale" {
  first = open_till([])
  offer(first, ["Water"], ["$1 bill"])
  second = open_tab("/")
  sell(second, [], ["dollar coin"])
  expect not first.is_visible("Complete sale") and holdings(first) == [(:dollar_coin, 1)]
}

test "a payment starts over if another tab adds to the sale" {
  first = open_till([])
  offer(first, ["Water"], ["$1 bill"])
  ring_up(open_tab("/"), ["Water"])
  expect lines(first) == ["2 × Water $2.00"] and first.is_visible("Pay $2.00")
}

test "the drawer and the advice count the money that's just been handed over" {
  tab = open_till([])
  offer(tab, ["Coffee"], ["$2 bill", "$1 bill"])
  expect holdings(tab) == [(:two, 1), (:one, 1)]
  expect tab.has_text(css(".advice"), "Ask for 3 quarters instead of their 1 × $2.")
    and tab.is_visible("They'll donate $0.25")
}

test "a card and a donation can each be undone" {
  tab = open_till([("quarters", 1)])
  offer(tab, ["Coffee"], ["Card", "Card"])
  expect figures(tab) == ["Total $1.75", "Still to pay $1.75"]
  click_each(tab, ["$2 bill", "“Keep the change”", "Undo the donation"])
  expect figures(tab) == ["Total $1.75", "Cash $2.00", "Change $0.25"]
}

test "the last sale is the one that was paid last, even if it was parked" {
  tab = open_till([])
  ring_up(tab, ["Coffee"])
  tab.click("Park")
  tab.click("Park it")
  sell(tab, ["Soda"], ["Card"])
  wait(1m)
  tab.click("Resume Sale 1")
  sell(tab, [], ["Card"])
  expect figures(tab) == ["Paid $1.75", "Change $0.00"]
}

test "a donation stays in view, and can be undone, if the drawer then can't make the rest" {
  tab = open_till([("dimes", 1), ("quarters", 1)])
  offer(tab, ["Cookie"], ["$1 bill", "They'll donate $0.05", "Drawer", "Take out"])
  count(tab, [("dimes", 1)])
  click_each(tab, ["Record it", "Sell"])
  expect tab.is_visible("The drawer can't make $0.10 in change.")
  expect tab.texts(css(".due button")) == ["Undo the donation"]
  expect figures(tab).last() == "Donated $0.05"
  tab.click("Undo the donation")
  expect advice(tab) == "Ask for 1 dime. Their change would be $0.25, in 1 piece."
  tab.click("They'll donate $0.15")
  expect figures(tab) == ["Total $0.85", "Cash $1.00", "Change $0.00", "Donated $0.15"]
}

test "the change to count out is this customer's, even if the clock has been set back" {
  tab = open_till([("quarters", 2), ("$1 bills", 8)])
  sell(tab, ["Coffee"], ["$10 bill"])
  tab.store(:unsent, "till", saved_till(tab).replace("T09:", "T10:"))
  sell(tab, ["Coffee"], ["$2 bill"])
  expect figures(tab) == ["Paid $1.75", "Change $0.25"]
}

test "refunding the last sale doesn't bring back an earlier customer's change" {
  tab = open_till([("quarters", 1)])
  sell(tab, ["Coffee"], ["$2 bill"])
  sell(tab, ["Water"], ["Card"])
  click_each(tab, ["Journal", "Show sale 2", "Refund", "Refund it", "Sell"])
  expect figures(tab) == []
}

test "money that was tapped before a sale was parked isn't there when it's resumed" {
  first = open_till([])
  offer(first, ["Water"], ["$1 bill"])
  second = open_tab("/")
  click_each(second, ["Park", "Park it"])
  wait(10m)
  first.click("Resume Sale 1")
  expect figures(first) == ["Total $1.00"]
}

const interruptions: List<List<Text>> = [
  ["Park", "Park it", "Resume Sale 2"],
  ["Resume Sale 1", "Resume Sale 2"],
  ["Resume Sale 1", "Pay $1.40", "Card", "Complete sale", "Resume Sale 2"],
  ["Void one Water"],
]

test "a payment starts over, however another tab interrupts it" {
  first = open_till([])
  ring_up(first, ["Soda"])
  click_each(first, ["Park", "Park it"])
  offer(first, ["Water", "Water"], ["$1 bill", "Rest on card"])
  second = open_tab("/")
  expect first.is_enabled("Complete sale")
  click_each(second, interruptions[each(0..interruptions.size)])
  expect figures(first) == figures(second) and not first.is_visible("Complete sale")
}

test "a customer can say to keep the change when the drawer can't make it" {
  tab = open_till([])
  sell(tab, ["Hot dog"], ["$5 bill", "“Keep the change”"])
  expect readout(tab) == "In the drawer $5.00"
}

test "all of the change can be donated, whatever the drawer holds" {
  tab = open_till([("$1 bills", each(0, 1, 20)), ("quarters", each(0, 3))])
  (bill, change) = each(("$5 bill", "$1.75"), ("$20 bill", "$16.75"))
  offer(tab, ["Hot dog"], [bill, "“Keep the change”"])
  expect figures(tab)[2..] == ["Change $0.00", "Donated {change}"]
  click_each(tab, ["Complete sale", "Journal"])
  expect tab.texts(css(".stats dd")) == ["$3.25", "$0.00", change, "0"]
}

test "a sale can't be completed while the card amount is mistyped" {
  tab = open_sample_till()
  offer(tab, ["Hot dog", "Cookie"], ["$5 bill"])
  tab.type("Or part on card", "2.5o")
  expect tab.is_disabled("Complete sale")
  expect objection(tab) == "Enter a card amount from 0 to 99,999.99, such as 2.50."
  tab.type("Or part on card", "2.50")
  expect objection(tab) == ""
  tab.click("Complete sale")
  expect figures(tab) == ["Paid $4.10", "Change $3.40"]
}

test "a smaller bill is asked for instead of theirs, which is then on no record" {
  tab = open_sample_till()
  offer(tab, ["Apple"], ["$10 bill"])
  expect figures(tab).last() == "Change $9.30"
  expect advice(tab)
    == "Ask for 1 × $1 instead of their 1 × $10. Their change would be $0.30, in 2 pieces."
  tab.click("Swap it")
  expect figures(tab) == ["Total $0.70", "Cash $1.00", "Change $0.30"]
  expect pile(tab) == [(:quarter, 1), (:nickel, 1)]
  tab.click("Complete sale")
  close_till(tab, [])
  expect figures(tab)[5..8] == ["+ Taken $1.00", "− Given back $0.30", "Expected $90.70"]
}

test "a swap hands back just the bills that aren't needed" {
  tab = open_sample_till()
  offer(tab, ["Hot dog", "Pizza slice"], ["$5 bill", "$5 bill"])
  expect advice(tab) == "Ask for 1 × $1 instead of their 1 × $5. There would be no change."
  tab.click("Swap it")
  expect pile(tab, within: ".handed") == [(:five, 1), (:one, 1)]
}

test "an empty drawer asks for exact money instead of their bill" {
  tab = open_till([])
  offer(tab, ["Apple"], ["$10 bill"])
  expect tab.is_visible("The drawer can't make $9.30 in change.")
  expect advice(tab)
    == "Ask for 2 quarters and 2 dimes instead of their 1 × $10. There would be no change."
  tab.click("Swap it")
  tab.click("Complete sale")
  expect holdings(tab) == [(:quarter, 2), (:dime, 2)]
}

test "advice that gives back none of their money is to add a coin" {
  tab = open_sample_till()
  offer(tab, ["Hot dog", "Cookie"], ["$5 bill"])
  expect advice(tab) == "Ask for 1 dime. Their change would be $1.00, in 1 piece."
  expect tab.texts(css(".advice button")) == ["Add it"]
}
