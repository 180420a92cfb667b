import test_tabs { BrowserTab, becomes_true, css, open_tab, wait }
import ../support/readings { figures, saved_till }
import ../support/steps {
  close_and_lose_it, close_till, count, open_next_day, open_till, press_main, ring_up, sell,
}

with test_tabs

test "an earlier day's voided lines are still on the record" {
  tab = open_till([("$5 bills", 1)])
  ring_up(tab, ["Donut"])
  close_till(tab, [])
  wait(1h)
  tab.click("Open")
  tab.type("Who's on the till? (optional)", "Ana")
  press_main(tab)
  sell(tab, ["Soda"], ["Card"])
  close_till(tab, [("dimes", 1)])
  tab.reload()
  tab.click("Reports")

  expect tab.texts(css("tbody tr > :not(:first-child)"))
    == ["Ana", "$1.40", "Over by $0.10", "", "$0.00", "Short by $5.00"]
  expect tab.is_visible("On the till: Ana") and not figures(tab).has("Donut $1.35")
  tab.click(css(".row-link:not([aria-current])"))
  expect figures(tab).has("Donut $1.35")
}

test "there are no reports before the first closing" {
  tab = open_till([])
  tab.click("Reports")
  expect tab.is_visible("No day has been closed yet.")
}

// A till whose only day so far was closed while its clock was in this year. It's now 2027.
fn closed_in(year: Int) -> BrowserTab {
  original = open_till([])
  close_till(original, [])
  tab = open_tab("/", browser: "redated")
  tab.store(:unsent, "till", saved_till(original).replace("2027-", "{year}-"))
  tab
}

test "closing shows today's report, even if an earlier one is dated in the future" {
  tab = closed_in(2028)
  open_next_day(tab)
  sell(tab, ["Soda"], ["Card"])
  close_till(tab, [])
  expect figures(tab).first() == "1 × Soda $1.40"
}

test "each closing shows its own report, whatever the times of the others" {
  tab = closed_in(each(1999, 2027, 2099))
  gap = each(0s, 1m)
  for name in ["Soda", "Apple", "Water"] {
    wait(gap)
    open_next_day(tab)
    sell(tab, [name], ["Card"])
    close_till(tab, [])
    expect figures(tab)[0].starts_with("1 × {name}")
    tab.reload()
    tab.click("Reports")
    expect figures(tab)[0].starts_with("1 × {name}")
  }
}

test "the end of a long report can be reached with the keyboard" {
  set_time_limit(120s)
  tab = open_till([])
  for _ in 0..12 { ring_up(tab, ["Cookie"]) }
  close_till(tab, [])
  difference = css(".figure", showing: "Difference")
  edge = tab.bounding_box("Print the report").y
  expect tab.bounding_box(difference).y > edge
  tab.press_in("Print the report", "shift+tab")
  tab.press("end")
  expect becomes_true(10s, () => tab.bounding_box(difference).y < edge)
}

test "Reports says how many days it can't read" {
  tab = open_till([])
  for key in ["days/1", "days/2"] { tab.store_file(key, `{"shift":{}}`.bytes) }
  tab.reload()
  tab.click("Reports")
  expect tab.has_text(css(".alert"), "2 reports")
}

const mark = "Closed more than once"

// The sales of each row that's marked. Its report has to say the same, and no other may.
fn marked_sales(tab: BrowserTab) -> List<Text> {
  var marked = List<Text>()
  for at, sold in tab.texts(css("tbody tr > :nth-child(3)")) {
    row = "tbody tr:nth-child({at + 1})"
    tab.click(css("{row} .row-link"))
    is_marked = tab.has_text(css(row), mark)
    expect figures(tab).has("Total sales {sold}") and tab.has_text(css(".paper"), mark) == is_marked
    if is_marked { marked.push(sold) }
  }

  marked.sorted()
}

test "both reports of a day that's closed twice are marked, and the next day's isn't" {
  tab = open_till([])
  sell(tab, ["Apple"], ["Card"])
  close_and_lose_it(tab)
  sell(tab, ["Water"], ["Card"])
  close_till(tab, [])
  expect marked_sales(tab) == ["$0.70", "$1.70"]

  wait(1m)
  open_next_day(tab)
  sell(tab, ["Soda"], ["Card"])
  close_till(tab, [])
  expect tab.count(css("tbody tr")) == 3 and marked_sales(tab) == ["$0.70", "$1.70"]
}

test "the mark is printed, with what it means" {
  set_time_limit(120s)
  tab = open_till([])
  close_and_lose_it(tab)
  sell(tab, ["Water"], ["Card"])
  close_till(tab, [])
  tab.set_printing(true)
  expect tab.texts(css(".overlap"))
    == ["{mark} Its sales overlap another report's, and shouldn't be added to them."]
}

test "just the days with several reports are marked, whatever else the days share" {
  set_time_limit(120s)
  closings = each([1, 1], [1, 2], [3, 1], [2, 2])
  (gap, next_float) = each((1s, "$1 bills"), (0s, "dollar coins"))
  tab = open_till([("$1 bills", 1)])
  var repeated = List<Text>()
  for day, times in closings {
    if day > 0 {
      wait(gap)
      tab.click("Open")
      count(tab, [(next_float, 1)])
      press_main(tab)
      sell(tab, ["Apple"], ["Card"])
    }

    for waters in 1..=times {
      sell(tab, ["Water"], ["Card"])
      if waters < times { close_and_lose_it(tab) } else { close_till(tab, []) }
      if times > 1 { repeated.push("${waters}.{7 * day}0") }
    }
  }

  expect marked_sales(tab) == repeated.sorted()
}
