// Days as they were saved before there were recounts, undone payments or warnings of a stale count.
import test_tabs { BrowserTab, css, open_tab }
import ./support/readings { figures, readout }
import ./support/steps { click_each, close_till, sell }

with test_tabs

// A Hot dog was sold for a $10, from the sample drawer.
const old_shift: Text = [
  `{"opened_at":"2027-03-01T08:00:00Z","volunteer":"Ana",`,
  `"opening":{"counts":[50,30,30,40,0,0,25,0,6,2,0,0,0]},`,
  `"drawer":{"counts":[50,30,30,37,0,0,24,0,5,3,0,0,0]},`,
  `"sales":[{"started_at":"2027-03-01T08:01:00Z","lines":[{"name":"Hot dog","price":325}],`,
  `"status":{"paid":{"at":"2027-03-01T08:02:00Z","taken":{"counts":[0,0,0,0,0,0,0,0,0,1,0,0,0]},`,
  `"given":{"counts":[0,0,0,3,0,0,1,0,1,0,0,0,0]},"card":0,"donated":0}},"label":""}],`,
  `"moves":[],"last_paid":0}`,
].join("")

fn open_old_day() -> BrowserTab {
  tab = open_tab("/")
  tab.store(:unsent, "till", `{"stage":{"open":` + old_shift + `}}`)
  tab.reload()
  tab
}

fn expect_old_figures(tab: BrowserTab) {
  expect figures(tab) == [
    "1 × Hot dog $3.25", "Total sales $3.25", "By cash $3.25", "By card $0.00",
    "Opening count $90.00", "+ Taken $10.00", "− Given back $6.75", "Expected $93.25",
    "Counted $90.00", "Difference −$3.25",
  ]
  expect tab.is_visible("On the till: Ana") and tab.count(css(".paper h3")) == 3
}

test "an old day that's still open keeps its figures" {
  tab = open_old_day()
  close_till(tab, [("$10 bills", 9)])
  expect_old_figures(tab)
}

test "so does one that's filed" {
  tab = open_tab("/")
  ending = `,"counted":{"counts":[0,0,0,0,0,0,0,0,0,9,0,0,0]},"closed_at":"2027-03-01T08:30:00Z"}`
  tab.store_file("days/1", (`{"shift":` + old_shift + ending).bytes)
  tab.reload()
  tab.click("Reports")
  expect_old_figures(tab)
}

test "an old day's payment can be undone" {
  tab = open_old_day()
  click_each(tab, ["Undo payment", "Undo it"])
  expect readout(tab) == "In the drawer $90.00" and tab.is_visible("Pay $3.25")
}

test "a closing count that was saved without its beginning gets no warning, until it's begun anew" {
  tab = open_tab("/")
  count = `"count":{"counts":[0,0,0,0,0,0,25,0,0,0,0,0,0]}`
  tab.store(:unsent, "till", `{"stage":{"open":` + old_shift + `},` + count + `}`)
  tab.reload()
  for (number, warnings) in [("26", 0), ("", 1)] {
    tab.click("Close")
    tab.type("Number of $1 bills", number)
    tab.click("One $1 bill more")
    tab.click("Sell")
    sell(tab, ["Water"], ["$1 bill"])
    tab.click("Close")
    expect tab.count(css(".paper .problem")) == warnings
  }
}
