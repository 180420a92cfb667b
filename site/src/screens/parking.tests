import test_tabs { css }
import ../support/readings { figures, lines }
import ../support/steps { click_each, close_till, open_sample_till, open_till, ring_up }

with test_tabs

test "a parked sale waits through a reload, and swaps places with the one on the counter" {
  tab = open_till([])
  ring_up(tab, ["Soda", "Soda", "Donut"])
  tab.click("Void one Donut")
  tab.click("Park")
  tab.type("Whose is it? (optional)", " Coach ")
  tab.click("Park it")
  tab.reload()
  ring_up(tab, ["Apple"])
  expect tab.texts(css(".slip")) == ["Sale 1 · Coach $2.80 2 × Soda"]
  tab.click("Resume Sale 1 · Coach")
  expect lines(tab) == ["2 × Soda $2.80", "VOID 1 × Donut $1.35"]
  expect tab.texts(css(".slip")) == ["Sale 2 $0.70 Apple"]
}

test "backing out of parking leaves the sale on the counter" {
  tab = open_till([])
  ring_up(tab, ["Soda"])
  tab.click("Park")
  tab.press("escape")
  expect lines(tab) == ["1 × Soda $1.40"] and tab.count(css(".slip")) == 0
}

test "a sale that's parked again keeps its name, and closing voids it" {
  tab = open_sample_till()
  ring_up(tab, ["Soda"])
  tab.click("Park")
  tab.type("Whose is it? (optional)", "Red cap")
  click_each(tab, ["Park it", "Resume Sale 1 · Red cap", "Park"])
  expect tab.value("Whose is it? (optional)") == "Red cap"
  tab.click("Park it")
  ring_up(tab, ["Apple"])
  tab.click("Close")
  expect tab.is_visible("Closing will void 2 unpaid sales.")
  close_till(tab, [])
  expect figures(tab).has("Total voided $2.10")
}
