// The advice that comes with the change, and donating it.
import test_tabs { css }
import ../support/readings { advice, figures, holdings, pile, readout }
import ../support/steps { click_each, close_till, count, offer, open_sample_till, open_till, sell }

with test_tabs

test "an extra coin is suggested, and can be added" {
  tab = open_till([("$1 bills", 5), ("quarters", 5), ("dimes", 5), ("nickels", 5)])
  offer(tab, ["Pretzel"], ["$5 bill"])
  expect pile(tab) == [(:one, 2), (:quarter, 3), (:dime, 1), (:nickel, 1)]
  expect advice(tab) == "Ask for 1 dime. Their change would be $3.00, in 3 pieces."
  tab.click("Add it")
  expect pile(tab) == [(:one, 3)] and not tab.is_visible("Add it")
}

test "advice that gives back none of their money is to add a coin" {
  tab = open_sample_till()
  offer(tab, ["Hot dog", "Cookie"], ["$5 bill"])
  expect advice(tab) == "Ask for 1 dime. Their change would be $1.00, in 1 piece."
  expect tab.texts(css(".advice button")) == ["Add it"]
}

test "a smaller bill is asked for instead of theirs, which is then on no record" {
  tab = open_sample_till()
  offer(tab, ["Apple"], ["$10 bill"])
  expect figures(tab).last() == "Change $9.30"
  expect advice(tab)
    == "Ask for 1 × $1 instead of their 1 × $10. Their change would be $0.30, in 2 pieces."
  tab.click("Swap it")
  expect figures(tab) == ["Total $0.70", "Cash $1.00", "Change $0.30"]
  expect pile(tab) == [(:quarter, 1), (:nickel, 1)]
  tab.click("Complete sale")
  close_till(tab, [])
  expect figures(tab)[5..8] == ["+ Taken $1.00", "− Given back $0.30", "Expected $90.70"]
}

test "a swap hands back just the bills that aren't needed" {
  tab = open_sample_till()
  offer(tab, ["Hot dog", "Pizza slice"], ["$5 bill", "$5 bill"])
  expect advice(tab) == "Ask for 1 × $1 instead of their 1 × $5. There would be no change."
  tab.click("Swap it")
  expect pile(tab, within: ".handed") == [(:five, 1), (:one, 1)]
}

test "an empty drawer asks for exact money instead of their bill" {
  tab = open_till([])
  offer(tab, ["Apple"], ["$10 bill"])
  expect tab.is_visible("The drawer can't make $9.30 in change.")
  expect advice(tab)
    == "Ask for 2 quarters and 2 dimes instead of their 1 × $10. There would be no change."
  tab.click("Swap it")
  tab.click("Complete sale")
  expect holdings(tab) == [(:quarter, 2), (:dime, 2)]
}

test "the drawer and the advice count the money that's just been handed over" {
  tab = open_till([])
  offer(tab, ["Coffee"], ["$2 bill", "$1 bill"])
  expect holdings(tab) == [(:two, 1), (:one, 1)]
  expect tab.has_text(css(".advice"), "Ask for 3 quarters instead of their 1 × $2.")
    and tab.is_visible("They'll donate $0.25")
}

test "when there's no exact change, the till says so and offers ways out" {
  tab = open_till([("dimes", 5)])
  offer(tab, ["Cookie"], ["$1 bill"])
  expect tab.is_visible("The drawer can't make $0.15 in change.")
  expect tab.is_disabled("Complete sale") and tab.has_text(css(".advice"), "Ask for 1 nickel.")
  tab.click("They'll donate $0.05")
  expect figures(tab) == ["Total $0.85", "Cash $1.00", "Change $0.10", "Donated $0.05"]
  tab.click("Complete sale")
  expect readout(tab) == "In the drawer $1.40"
}

test "a customer can say to keep the change when the drawer can't make it" {
  tab = open_till([])
  sell(tab, ["Hot dog"], ["$5 bill", "“Keep the change”"])
  expect readout(tab) == "In the drawer $5.00"
}

test "all of the change can be donated, whatever the drawer holds" {
  tab = open_till([("$1 bills", each(0, 1, 20)), ("quarters", each(0, 3))])
  (bill, change) = each(("$5 bill", "$1.75"), ("$20 bill", "$16.75"))
  offer(tab, ["Hot dog"], [bill, "“Keep the change”"])
  expect figures(tab)[2..] == ["Change $0.00", "Donated {change}"]
  click_each(tab, ["Complete sale", "Journal"])
  expect tab.texts(css(".stats dd")) == ["$3.25", "$0.00", change, "0"]
}

test "a donation is dropped if more money is handed over" {
  tab = open_till([("quarters", 1)])
  offer(tab, ["Coffee"], ["$2 bill", "“Keep the change”"])
  expect figures(tab).last() == "Donated $0.25"
  tab.click("dime")
  expect figures(tab).last() == "Change $0.35"
}

test "a donation stays in view, and can be undone, if the drawer then can't make the rest" {
  tab = open_till([("dimes", 1), ("quarters", 1)])
  offer(tab, ["Cookie"], ["$1 bill", "They'll donate $0.05", "Drawer", "Take out"])
  count(tab, [("dimes", 1)])
  click_each(tab, ["Record it", "Sell"])
  expect tab.is_visible("The drawer can't make $0.10 in change.")
  expect tab.texts(css(".due button")) == ["Undo the donation"]
  expect figures(tab).last() == "Donated $0.05"
  tab.click("Undo the donation")
  expect advice(tab) == "Ask for 1 dime. Their change would be $0.25, in 1 piece."
  tab.click("They'll donate $0.15")
  expect figures(tab) == ["Total $0.85", "Cash $1.00", "Change $0.00", "Donated $0.15"]
}
