import test_tabs
import ../support/readings { figures, holdings, objection, pile, readout }
import ../support/steps {
  close_till, count, offer, open_next_day, open_sample_till, open_till, sell,
}

with test_tabs

test "coins can be fetched in the middle of a payment" {
  tab = open_till([("$10 bills", 1)])
  offer(tab, ["Coffee"], ["$2 bill"])
  tab.click("Drawer")
  count(tab, [("quarters", 40)])
  tab.click("Take out")
  expect tab.value("Number of quarters") == ""
  tab.click("One $10 bill more")
  tab.click("Record it")
  expect holdings(tab) == [(:quarter, 40)] and tab.is_disabled("Record it")
  tab.click("Sell")
  expect pile(tab) == [(:quarter, 1)]
}

test "money that isn't there can't be taken out" {
  tab = open_till([("$5 bills", 2)])
  tab.click("Drawer")
  tab.click("Take out")
  count(tab, [("$5 bills", 2), ("dimes", 1)])
  expect tab.is_visible("The drawer has too few dimes.") and tab.is_disabled("Record it")
}

test "a move is on the report, and counts toward the expected cash" {
  tab = open_till([("$5 bills", 2)])
  tab.click("Drawer")
  count(tab, [("$1 bills", 2)])
  tab.click("Take out")
  count(tab, [("$5 bills", 1)])
  tab.type("What's it for? (optional)", "Ice")
  expect figures(tab) == ["Going in $2.00", "Coming out $5.00"]
  tab.click("Record it")
  expect readout(tab) == "In the drawer $7.00"
  close_till(tab, [("$5 bills", 1), ("$1 bills", 2)])
  expect figures(tab)[3].ends_with("Ice −$3.00") and tab.is_visible("$2.00 in, $5.00 out")
  expect figures(tab)[7..] == [
    "+ Put in $2.00", "− Taken out $5.00", "Expected $7.00", "Counted $7.00", "Difference $0.00",
  ]
}

test "a move that's half entered waits while a customer is served" {
  tab = open_till([])
  tab.click("Drawer")
  count(tab, [("quarters", 40)])
  tab.click("Sell")
  sell(tab, ["Water"], ["Card"])
  tab.click("Drawer")
  expect figures(tab) == ["Going in $10.00", "Coming out $0.00"]

  // It isn't carried into the next day, whose count already has that money.
  close_till(tab, [])
  open_next_day(tab)
  tab.click("Drawer")
  expect figures(tab) == ["Going in $0.00", "Coming out $0.00"]
}

test "a move can't be recorded while a count on its other side is mistyped" {
  tab = open_sample_till()
  tab.click("Drawer")
  tab.type("Number of $20 bills", "1o")
  tab.click("Take out")
  count(tab, [("$10 bills", 2)])
  expect tab.is_disabled("Record it")
  expect objection(tab) == "Enter a whole number from 0 to 9,999 for the $20 bills to put in."
  tab.click("Put in")
  expect tab.value("Number of $20 bills") == "1o"
  count(tab, [("$20 bills", 1)])
  tab.click("Record it")
  expect readout(tab) == "In the drawer $90.00"
  expect holdings(tab) == [
    (:twenty, 1), (:five, 6), (:one, 25), (:quarter, 40), (:dime, 30), (:nickel, 30), (:penny, 50),
  ]
}
