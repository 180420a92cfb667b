import test_tabs { css, open_tab }
import ../support/readings { figures, objection, readout }
import ../support/steps { close_till, count, open_sample_till, open_till, ring_up, sell }

with test_tabs

test "the report has the day's sales, its voided lines and the difference" {
  tab = open_till([("$1 bills", 10), ("quarters", 8)])
  sell(tab, ["Coffee", "Coffee"], ["$5 bill"])
  ring_up(tab, ["Donut"])
  tab.click("Void one Donut")
  sell(tab, ["Hot dog"], ["$1 bill", "Rest on card"])
  sell(tab, ["Coffee"], ["$2 bill", "“Keep the change”"])
  ring_up(tab, ["Apple"])
  tab.click("Void sale")
  tab.click("Void it")
  ring_up(tab, ["Soda"])
  close_till(tab, [("$5 bills", 1), ("$2 bills", 1), ("$1 bills", 10), ("quarters", 5)])

  expect figures(tab) == [
    "3 × Coffee $5.25", "1 × Hot dog $3.25", "Total sales $8.50", "Donations $0.25",
    "By cash $6.50", "By card $2.25",
    "Donut $1.35", "Apple $0.70", "Soda $1.40", "Total voided $3.45",
    "Opening count $12.00", "+ Taken $8.00", "− Given back $1.50", "Expected $18.50",
    "Counted $18.25", "Difference −$0.25",
  ]
  for note in ["Sale 2 · Line voided", "Sale 4 · Sale voided", "Sale 5 · Unpaid at closing"] {
    expect tab.has_text(css(".paper"), note)
  }

  expect tab.texts(css(".verdict")) == ["Short by $0.25"]
  expect tab.texts(css(".mismatch")) == ["quarters: counted 5, expected 6"]
}

test "the difference follows the count, and nothing is final until it's confirmed" {
  tab = open_till([("$1 bills", 2)])
  ring_up(tab, ["Soda"])
  tab.click("Close")
  expect tab.is_visible("Nothing is counted yet.")
    and tab.is_visible("Closing will void 1 unpaid sale.")
  count(tab, [("$1 bills", 1), ("quarters", 5)])
  expect tab.texts(css(".verdict")) == ["Over by $0.25"]
  tab.click("One quarter fewer")
  expect tab.texts(css(".verdict")) == ["Balanced"] and tab.count(css(".mismatch")) == 2
  tab.click("Close the till")
  tab.click("Not yet")
  tab.click("Sell")
  expect tab.is_visible("Pay $1.40")
}

test "the next day can start from what was counted, and has its own sales" {
  tab = open_till([("$1 bills", 2)])
  sell(tab, ["Water"], ["$1 bill"])
  close_till(tab, [("$1 bills", 4)])
  expect readout(tab) == "Closed"
  tab.click("Open")
  tab.click("Start from the last count")
  tab.click("Open with $4.00")
  ring_up(tab, ["Soda"])
  expect tab.is_visible("Sale 1")
}

test "a day with no sales has a report too" {
  tab = open_till([])
  close_till(tab, [])
  expect figures(tab).first() == "Total sales $0.00" and tab.is_visible("Nothing was voided.")
  expect tab.texts(css(".verdict")) == ["Balanced"]
}

test "the till isn't closed on figures that another tab has since changed" {
  tab = open_till([])
  tab.click("Close")
  tab.click("Close the till")
  sell(open_tab("/"), ["Water"], ["$1 bill"])
  tab.click("Close it")
  expect readout(tab) == "In the drawer $1.00"
  expect tab.is_visible("The day's figures have changed. Please check the count again.")
}

test "the day can't be closed on a mistyped count" {
  tab = open_sample_till()
  tab.click("Close")
  tab.type("Number of pennies", "-1")
  expect tab.is_disabled("Close the till")
  expect objection(tab) == "Enter a whole number from 0 to 9,999 for the pennies."
}

test "the closing count is only cleared once that's confirmed, slips and all" {
  tab = open_till([])
  tab.click("Close")
  count(tab, [("dimes", 3)])
  tab.type("Number of pennies", "1o")
  for (answer, left) in [("Keep it", ["3", "1o"]), ("Clear it", ["", ""])] {
    tab.click("Clear the count")
    tab.click(answer)
    expect [tab.value("Number of dimes"), tab.value("Number of pennies")] == left
  }
}
