import test_tabs { open_tab, wait }
import ../support/readings { figures, holdings, lines, saved_till }
import ../support/steps { click_each, close_till, open_next_day, open_till, ring_up, sell }

with test_tabs

test "the drawer shows what was counted" {
  tab = open_till([("$20 bills", 2), ("$1 bills", 11), ("dollar coins", 3), ("pennies", 40)])
  expect holdings(tab) == [(:twenty, 2), (:one, 11), (:dollar_coin, 3), (:penny, 40)]
}

test "tapped products are grouped and added up, and outlast a reload" {
  tab = open_till([])
  ring_up(tab, ["Cookie", "Hot dog", "Cookie"])
  tab.reload()
  expect lines(tab) == ["2 × Cookie $1.70", "1 × Hot dog $3.25"]
  expect figures(tab) == ["Total $4.95"]
}

test "a voided line stays on the ticket, and comes off the total" {
  tab = open_till([])
  ring_up(tab, ["Cookie", "Cookie", "Soda"])
  tab.click("Void one Cookie")
  expect lines(tab) == ["1 × Cookie $0.85", "VOID 1 × Cookie $0.85", "1 × Soda $1.40"]
  expect figures(tab) == ["Total $2.25"]
  tab.click("Void one Cookie")
  expect lines(tab) == ["VOID 2 × Cookie $1.70", "1 × Soda $1.40"]
  expect not tab.is_visible("Void one Cookie")
}

test "voiding a whole sale asks first" {
  tab = open_till([])
  ring_up(tab, ["Soda"])
  tab.click("Void sale")
  tab.click("Keep it")
  expect lines(tab) == ["1 × Soda $1.40"]
  tab.click("Void sale")
  tab.click("Void it")
  ring_up(tab, ["Apple"])
  expect tab.is_visible("Sale 2") and lines(tab) == ["1 × Apple $0.70"]
}

test "a question that was left open doesn't void the next day's sale" {
  first = open_till([])
  ring_up(first, ["Soda"])
  first.click("Void sale")
  second = open_tab("/")
  close_till(second, [])
  open_next_day(second)
  ring_up(second, ["Apple"])
  first.click("Void it")
  expect lines(second) == ["1 × Apple $0.70"]
}

test "lines that are added while the question is open aren't voided unseen" {
  tab = open_till([])
  ring_up(tab, ["Soda"])
  tab.click("Void sale")
  ring_up(open_tab("/"), ["Apple"])
  tab.click("Void it")
  expect lines(tab) == ["1 × Soda $1.40", "1 × Apple $0.70"]
}

test "the last sale is the one that was paid last, even if it was parked" {
  tab = open_till([])
  ring_up(tab, ["Coffee"])
  tab.click("Park")
  tab.click("Park it")
  sell(tab, ["Soda"], ["Card"])
  wait(1m)
  tab.click("Resume Sale 1")
  sell(tab, [], ["Card"])
  expect figures(tab) == ["Paid $1.75", "Change $0.00"]
}

test "the change to count out is this customer's, even if the clock has been set back" {
  tab = open_till([("quarters", 2), ("$1 bills", 8)])
  sell(tab, ["Coffee"], ["$10 bill"])
  tab.store(:unsent, "till", saved_till(tab).replace("T09:", "T10:"))
  sell(tab, ["Coffee"], ["$2 bill"])
  expect figures(tab) == ["Paid $1.75", "Change $0.25"]
}

test "refunding the last sale doesn't bring back an earlier customer's change" {
  tab = open_till([("quarters", 1)])
  sell(tab, ["Coffee"], ["$2 bill"])
  sell(tab, ["Water"], ["Card"])
  click_each(tab, ["Journal", "Show sale 2", "Refund", "Refund it", "Sell"])
  expect figures(tab) == []
}
