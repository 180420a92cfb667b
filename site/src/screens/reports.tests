import test_tabs { BrowserTab, becomes_true, css, open_tab, wait }
import ../steps {
  close_till, figures, open_next_day, open_till, press_main, ring_up, saved_till, sell,
}

with test_tabs

test "an earlier day's voided lines are still on the record" {
  tab = open_till([("$5 bills", 1)])
  ring_up(tab, ["Donut"])
  close_till(tab, [])
  wait(1h)
  tab.click("Open")
  tab.type("Who's on the till? (optional)", "Ana")
  press_main(tab)
  sell(tab, ["Soda"], ["Card"])
  close_till(tab, [("dimes", 1)])
  tab.reload()
  tab.click("Reports")

  expect tab.texts(css("tbody tr > :not(:first-child)"))
    == ["Ana", "$1.40", "Over by $0.10", "", "$0.00", "Short by $5.00"]
  expect tab.is_visible("On the till: Ana") and not figures(tab).has("Donut $1.35")
  tab.click(css(".row-link:not([aria-current])"))
  expect figures(tab).has("Donut $1.35")
}

test "there are no reports before the first closing" {
  tab = open_till([])
  tab.click("Reports")
  expect tab.is_visible("No day has been closed yet.")
}

// A till whose only day so far was closed while its clock was in this year. It's now 2027.
fn closed_in(year: Int) -> BrowserTab {
  original = open_till([])
  close_till(original, [])
  tab = open_tab("/", browser: "redated")
  tab.store(:unsent, "till", saved_till(original).replace("2027-", "{year}-"))
  tab
}

test "closing shows today's report, even if an earlier one is dated in the future" {
  tab = closed_in(2028)
  open_next_day(tab)
  sell(tab, ["Soda"], ["Card"])
  close_till(tab, [])
  expect figures(tab).first() == "1 × Soda $1.40"
}

test "each closing shows its own report, whatever the times of the others" {
  tab = closed_in(each(1999, 2027, 2099))
  gap = each(0s, 1m)
  for name in ["Soda", "Apple", "Water"] {
    wait(gap)
    open_next_day(tab)
    sell(tab, [name], ["Card"])
    close_till(tab, [])
    expect figures(tab)[0].starts_with("1 × {name}")
    tab.reload()
    tab.click("Reports")
    expect figures(tab)[0].starts_with("1 × {name}")
  }
}

test "the end of a long report can be reached with the keyboard" {
  set_time_limit(120s)
  tab = open_till([])
  for _ in 0..12 { ring_up(tab, ["Cookie"]) }
  close_till(tab, [])
  difference = css(".figure", showing: "Difference")
  edge = tab.bounding_box("Print the report").y
  expect tab.bounding_box(difference).y > edge
  tab.press_in("Print the report", "shift+tab")
  tab.press("end")
  expect becomes_true(10s, () => tab.bounding_box(difference).y < edge)
}

test "Reports says how many days it can't read" {
  tab = open_till([])
  for key in ["days/1", "days/2"] { tab.store_file(key, `{"shift":{}}`.bytes) }
  tab.reload()
  tab.click("Reports")
  expect tab.has_text(css(".alert"), "2 reports")
}
