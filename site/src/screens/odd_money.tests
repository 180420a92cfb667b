import test_tabs { BrowserTab, open_tab }
import ../rules/cash { Piece }
import ../support/readings { advice, figures, holdings, pile, readout }
import ../support/steps {
  click_each, close_till, count, flip_odd_money, offer, open_next_day, open_sample_till, open_till,
  press_main, sell,
}

with test_tabs

fn open_mixed_till() -> BrowserTab {
  tab = open_tab("/")
  tab.click("Try a sample drawer")
  count(tab, [("$2 bills", 1), ("dollar coins", 1), ("half dollars", 1)])
  press_main(tab)
  tab
}

fn is_on(tab: BrowserTab) -> Bool {
  tab.click("Drawer")
  tab.is_checked("Keep odd money for the bank")
}

test "the switch takes effect on a payment that's under way" {
  tab = open_mixed_till()
  offer(tab, ["Pretzel"], ["$5 bill"])
  expect pile(tab) == [(:two, 1), (:half_dollar, 1), (:quarter, 1), (:dime, 1), (:nickel, 1)]
  flip_odd_money(tab)
  expect figures(tab) == ["Total $2.10", "Cash $5.00", "Change $2.90"]
  expect pile(tab) == [(:one, 2), (:quarter, 3), (:dime, 1), (:nickel, 1)]
    and readout(tab) == "In the drawer $93.50"
  tab.click("Complete sale")
  expect readout(tab) == "In the drawer $95.60"
  expect holdings(tab) == [
    (:ten, 2), (:five, 7), (:two, 1), (:one, 23), (:dollar_coin, 1), (:half_dollar, 1),
    (:quarter, 37), (:dime, 29), (:nickel, 29), (:penny, 50),
  ]
}

test "a $2 bill isn't handed on to the next customer, even after a reload" {
  tab = open_sample_till()
  flip_odd_money(tab)
  sell(tab, ["Popcorn"], ["$2 bill"])
  expect pile(tab) == [(:quarter, 2)]
  tab.reload()
  offer(tab, ["Pizza slice"], ["$5 bill"])
  expect pile(tab) == [(:one, 2), (:quarter, 1)]
  tab.click("Complete sale")
  expect pile(tab) == [(:one, 2), (:quarter, 1)]
  click_each(tab, ["Journal", "Show sale 2"])
  expect figures(tab)[1..] == ["Taken $5.00", "Given back $2.25"]
  expect pile(tab) == [(:five, 1), (:one, 2), (:quarter, 1)]
}

test "six dimes are given in place of a half dollar, until it's turned off again" {
  tab = open_till([("half dollars", 1), ("quarters", 1), ("dimes", 6)])
  offer(tab, ["Soda"], ["$1 bill", "$1 bill"])
  expect pile(tab) == [(:half_dollar, 1), (:dime, 1)]
  flip_odd_money(tab)
  expect pile(tab) == [(:dime, 6)]
  flip_odd_money(tab)
  expect pile(tab) == [(:half_dollar, 1), (:dime, 1)]
}

test "advice tells the customer how many pieces they'll really get" {
  tab = open_mixed_till()
  offer(tab, ["Hot dog"], ["$10 bill"])
  expect advice(tab) == "Ask for 1 quarter. Their change would be $7.00, in 2 pieces."
  flip_odd_money(tab)
  expect pile(tab) == [(:five, 1), (:one, 1), (:quarter, 3)]
  expect advice(tab) == "Ask for 1 quarter. Their change would be $7.00, in 3 pieces."
  tab.click("Add it")
  expect pile(tab) == [(:five, 1), (:one, 2)]
}

test "the customer's own half dollar is passed over, so extra coins come to help" {
  tab = open_sample_till()
  offer(tab, ["Lollipop"], ["half dollar", "half dollar"])
  expect pile(tab) == [(:half_dollar, 1), (:dime, 2), (:penny, 1)] and advice(tab) == ""
  flip_odd_money(tab)
  expect pile(tab) == [(:quarter, 2), (:dime, 2), (:penny, 1)]
  expect advice(tab) == "Ask for 1 quarter and 1 nickel. Their change would be $1.01, in 2 pieces."
}

test "undoing a payment gives back the very $2 bill, and a refund keeps it" {
  tab = open_sample_till()
  flip_odd_money(tab)
  sell(tab, ["Water", "Water"], ["$2 bill"])
  click_each(tab, ["Undo payment", "Undo it"])
  expect holdings(tab)
    == [(:ten, 2), (:five, 6), (:one, 25), (:quarter, 40), (:dime, 30), (:nickel, 30), (:penny, 50)]
  sell(tab, [], ["$2 bill"])
  click_each(tab, ["Journal", "Show sale 1", "Refund"])
  expect pile(tab, within: "dialog") == [(:one, 2)]
  click_each(tab, ["Refund it", "Sell"])
  expect readout(tab) == "In the drawer $90.00"
  expect holdings(tab) == [
    (:ten, 2), (:five, 6), (:two, 1), (:one, 23), (:quarter, 40), (:dime, 30), (:nickel, 30),
    (:penny, 50),
  ]
}

test "odd money can be moved out, counts at closing, and is still kept the next day" {
  tab = open_mixed_till()
  flip_odd_money(tab)
  click_each(tab, ["Drawer", "Take out", "One $2 bill more", "Record it"])
  close_till(tab, [
    ("$10 bills", 2), ("$5 bills", 6), ("$1 bills", 25), ("dollar coins", 1), ("half dollars", 1),
    ("quarters", 40), ("dimes", 30), ("nickels", 30), ("pennies", 50),
  ])
  expect figures(tab).has("Expected $91.50") and figures(tab).has("Counted $91.50")
  open_next_day(tab)
  expect is_on(tab)
}

test "odd money is still given, as change or a refund, when nothing else makes the amount" {
  tab = open_till([("half dollars", 1)])
  flip_odd_money(tab)
  sell(tab, ["Popcorn"], ["$2 bill"])
  expect pile(tab) == [(:half_dollar, 1)]
  sell(tab, ["Water"], ["dollar coin"])
  click_each(tab, ["Journal", "Show sale 2", "Refund"])
  expect pile(tab, within: "dialog") == [(:dollar_coin, 1)]
  click_each(tab, ["Refund it", "Show sale 1", "Refund"])
  expect tab.is_visible("First ask for 2 quarters.") and pile(tab, within: "dialog") == [(:two, 1)]
  tab.click("Refund it")
  expect readout(tab) == "In the drawer $0.50"
}

test "so both ways out of having no change still work" {
  tab = open_till([("half dollars", 1), ("quarters", 1)])
  flip_odd_money(tab)
  (key, change) = each<(Text, List<(Piece, Int)>)>(
    ("They'll donate $0.10", [(:half_dollar, 1)]),
    ("Add it", [(:half_dollar, 1), (:quarter, 1)]),
  )
  sell(tab, ["Soda", "Water", "Water", "Water"], ["$5 bill", key])
  expect pile(tab) == change
}

test "it starts off, and is the same in every tab, even one with a payment under way" {
  first = open_mixed_till()
  offer(first, ["Popcorn"], ["$2 bill"])
  second = open_tab("/")
  expect not is_on(second) and pile(first) == [(:half_dollar, 1)]
  flip_odd_money(second)
  expect pile(first) == [(:quarter, 2)] and is_on(first)
  flip_odd_money(first)
  expect not is_on(second)
}

test "it doesn't disturb a move or a recount" {
  tab = open_mixed_till()
  click_each(tab, ["Drawer", each("Take out", "Recount")])
  count(tab, [("dimes", 7)])
  before = figures(tab)
  tab.click("Keep odd money for the bank")
  expect is_on(tab) and figures(tab) == before and tab.value("Number of dimes") == "7"
}
