import test_tabs { css, open_tab, wait }
import ../support/readings { figures, holdings, lines, objection, pile, readout }
import ../support/steps { click_each, offer, open_sample_till, open_till, ring_up, sell }

with test_tabs

test "change is picked from what's there, and leaves the drawer when the sale is completed" {
  tab = open_till([("quarters", 4), ("dimes", 5)])
  offer(tab, ["Apple"], ["$1 bill"])
  expect figures(tab) == ["Total $0.70", "Cash $1.00", "Change $0.30"]
  expect pile(tab) == [(:dime, 3)]
  expect tab.texts(css(".money-dime.lit .take")) == ["Take 3"] and tab.count(css(".lit")) == 1
  expect readout(tab) == "In the drawer $1.50"
  tab.click("Complete sale")
  expect readout(tab) == "In the drawer $2.20"
    and holdings(tab) == [(:one, 1), (:quarter, 4), (:dime, 2)]
  expect figures(tab) == ["Paid $0.70", "Change $0.30"] and pile(tab) == [(:dime, 3)]
}

test "a sale can't be completed until it's covered, and a wrong tap can be handed back" {
  tab = open_till([])
  offer(tab, ["Coffee"], ["$1 bill", "$1 bill", "quarter"])
  tab.click("Hand back a $1 bill")
  expect figures(tab) == ["Total $1.75", "Cash $1.25", "Still to pay $0.50"]
  expect tab.is_disabled("Complete sale")
}

test "a card pays for all of a sale, or for the rest of it" {
  tab = open_till([])
  sell(tab, ["Soda"], ["Card"])
  offer(tab, ["Hot dog"], ["$2 bill", "Rest on card"])
  expect figures(tab) == ["Total $3.25", "Cash $2.00", "Charge the card $1.25", "Change $0.00"]
  tab.click("Complete sale")
  expect readout(tab) == "In the drawer $2.00"
}

test "a set amount on a card leaves the rest to cash, and can't be over the total" {
  tab = open_till([("quarters", 1)])
  offer(tab, ["Hot dog"], ["$1 bill"])
  tab.type("Or part on card", "3.26")
  expect tab.is_visible("The card can't be charged more than the total.")
    and tab.is_disabled("Complete sale")
  tab.type("Or part on card", "2.50")
  expect figures(tab) == ["Total $3.25", "Cash $1.00", "Charge the card $2.50", "Change $0.25"]
}

test "a payment that's canceled or interrupted leaves no trace" {
  tab = open_till([])
  offer(tab, ["Water"], ["$1 bill"])
  if each(true, false) { tab.click("Cancel payment") } else { tab.reload() }
  tab.click("Pay $1.00")
  expect figures(tab) == ["Total $1.00", "Still to pay $1.00"]
    and readout(tab) == "In the drawer $0.00"
}

test "a sale with every line voided can't be paid for" {
  tab = open_till([])
  ring_up(tab, ["Water"])
  tab.click("Void one Water")
  expect tab.is_disabled("Pay $0.00")
}

test "two tabs can't both take payment for one sale" {
  first = open_till([])
  offer(first, ["Water"], ["$1 bill"])
  second = open_tab("/")
  sell(second, [], ["dollar coin"])
  expect not first.is_visible("Complete sale") and holdings(first) == [(:dollar_coin, 1)]
}

test "a payment starts over if another tab adds to the sale" {
  first = open_till([])
  offer(first, ["Water"], ["$1 bill"])
  ring_up(open_tab("/"), ["Water"])
  expect lines(first) == ["2 × Water $2.00"] and first.is_visible("Pay $2.00")
}

test "a card and a donation can each be undone" {
  tab = open_till([("quarters", 1)])
  offer(tab, ["Coffee"], ["Card", "Card"])
  expect figures(tab) == ["Total $1.75", "Still to pay $1.75"]
  click_each(tab, ["$2 bill", "“Keep the change”", "Undo the donation"])
  expect figures(tab) == ["Total $1.75", "Cash $2.00", "Change $0.25"]
}

test "money that was tapped before a sale was parked isn't there when it's resumed" {
  first = open_till([])
  offer(first, ["Water"], ["$1 bill"])
  second = open_tab("/")
  click_each(second, ["Park", "Park it"])
  wait(10m)
  first.click("Resume Sale 1")
  expect figures(first) == ["Total $1.00"]
}

const interruptions: List<List<Text>> = [
  ["Park", "Park it", "Resume Sale 2"],
  ["Resume Sale 1", "Resume Sale 2"],
  ["Resume Sale 1", "Pay $1.40", "Card", "Complete sale", "Resume Sale 2"],
  ["Void one Water"],
]

test "a payment starts over, however another tab interrupts it" {
  first = open_till([])
  ring_up(first, ["Soda"])
  click_each(first, ["Park", "Park it"])
  offer(first, ["Water", "Water"], ["$1 bill", "Rest on card"])
  second = open_tab("/")
  expect first.is_enabled("Complete sale")
  click_each(second, interruptions[each(0..interruptions.size)])
  expect figures(first) == figures(second) and not first.is_visible("Complete sale")
}

test "a sale can't be completed while the card amount is mistyped" {
  tab = open_sample_till()
  offer(tab, ["Hot dog", "Cookie"], ["$5 bill"])
  tab.type("Or part on card", "2.5o")
  expect tab.is_disabled("Complete sale")
  expect objection(tab) == "Enter a card amount from 0 to 99,999.99, such as 2.50."
  tab.type("Or part on card", "2.50")
  expect objection(tab) == ""
  tab.click("Complete sale")
  expect figures(tab) == ["Paid $4.10", "Change $3.40"]
}
