import test_tabs { BrowserTab, css, open_tab, wait }
import ../support/readings { figures, readout, saved_till }
import ../support/steps { close_and_lose_it, close_till, open_next_day, open_till, ring_up, sell }

with test_tabs

fn apple_with_cookie_voided() -> BrowserTab {
  tab = open_till([])
  ring_up(tab, ["Cookie"])
  tab.click("Void one Cookie")
  sell(tab, ["Apple"], ["Card"])
  tab
}

// Each closed day's sales, newest first.
fn listed_sales(tab: BrowserTab) -> List<Text> {
  tab.click("Reports")
  tab.texts(css("tbody tr > :nth-child(3)"))
}

fn is_in_till(tab: BrowserTab, name: Str) -> Bool { saved_till(tab).contains(name) }

test "a day that's closed while storage is full outlasts the next opening" {
  tab = apple_with_cookie_voided()
  tab.set_storage_full(true)
  close_till(tab, [])
  tab.set_storage_full(false)
  open_next_day(tab)
  expect is_in_till(tab, "Cookie")

  // The first reload files the day, and the second finds it filed.
  for _ in 0..2 {
    tab.reload()
    expect listed_sales(tab) == ["$0.70"] and figures(tab).has("Cookie $0.85")
    expect not is_in_till(tab, "Cookie")
  }
}

test "several days can wait for room, and are saved without another tap" {
  tab = apple_with_cookie_voided()
  tab.set_storage_full(true)
  close_till(tab, [])
  for name in ["Soda", "Water"] {
    wait(1m)
    open_next_day(tab)
    sell(tab, [name], ["Card"])
    close_till(tab, [])
  }

  tab.click("Open")
  expect tab.has_text(css(".problem"), "couldn't file")
  tab.set_storage_full(false)
  wait(10s)
  expect tab.count(css(".problem")) == 0
  tab.reload()
  expect listed_sales(tab) == ["$1.00", "$1.40", "$0.70"] and readout(tab) == "Closed"
}

test "a day isn't let go while only the till can be saved" {
  tab = apple_with_cookie_voided()
  tab.set_storage_full(true)
  close_till(tab, [])
  open_next_day(tab)
  wait(1m + 1s)

  // A tap saves the till at once, and the tab is closed before filing is tried again.
  tab.set_storage_full(false)
  ring_up(tab, ["Soda"])
  tab.close()
  expect listed_sales(open_tab("/")) == ["$0.70"]
}

test "two tabs that both file a day list it once" {
  first = apple_with_cookie_voided()
  second = open_tab("/")
  first.set_storage_full(each(false, true))
  close_till(first, [])
  first.set_storage_full(false)
  open_next_day(first)
  wait(10s)
  expect listed_sales(first) == ["$0.70"] and listed_sales(second) == ["$0.70"]
  expect not is_in_till(first, "Cookie")
}

// The till and the reports are stored apart, so a closing can be filed and yet lost by the till.
test "a day that's closed a second time keeps both of its reports" {
  tab = apple_with_cookie_voided()
  close_and_lose_it(tab)
  wait(1m)
  sell(tab, ["Water"], ["Card"])
  ring_up(tab, ["Donut"])
  close_till(tab, [])
  expect figures(tab).has("Donut $1.35")
  open_next_day(tab)
  tab.reload()
  expect listed_sales(tab).sorted() == ["$0.70", "$1.70"]
}

test "days are kept apart even if the clock gives them the same times" {
  tab = apple_with_cookie_voided()
  close_till(tab, [])
  tab.store(:unsent, "till", saved_till(tab).replace("Cookie", "Brownie"))
  open_next_day(tab)
  tab.reload()
  expect listed_sales(tab) == ["$0.70", "$0.70"]
  one = figures(tab)
  tab.click(css(".row-link:not([aria-current])"))
  both = one + figures(tab)
  expect both.has("Cookie $0.85") and both.has("Brownie $0.85")
}

test "a report that can't be read is left out, and stays in storage" {
  tab = apple_with_cookie_voided()
  close_till(tab, [])
  tab.store_file("days/1", `{"shift":{}}`.bytes)
  open_next_day(tab)
  tab.reload()
  expect listed_sales(tab) == ["$0.70"] and tab.stored_file("days/1") is not none
}
