import test_tabs { css }
import ../support/readings { lines }
import ../support/steps { open_till, ring_up }

with test_tabs

test "a parked sale waits through a reload, and swaps places with the one on the counter" {
  tab = open_till([])
  ring_up(tab, ["Soda", "Soda", "Donut"])
  tab.click("Void one Donut")
  tab.click("Park")
  tab.type("Whose is it? (optional)", " Coach ")
  tab.click("Park it")
  tab.reload()
  ring_up(tab, ["Apple"])
  expect tab.texts(css(".slip")) == ["Sale 1 · Coach $2.80 2 × Soda"]
  tab.click("Resume Sale 1 · Coach")
  expect lines(tab) == ["2 × Soda $2.80", "VOID 1 × Donut $1.35"]
  expect tab.texts(css(".slip")) == ["Sale 2 $0.70 Apple"]
}

test "backing out of parking leaves the sale on the counter" {
  tab = open_till([])
  ring_up(tab, ["Soda"])
  tab.click("Park")
  tab.press("escape")
  expect lines(tab) == ["1 × Soda $1.40"] and tab.count(css(".slip")) == 0
}
