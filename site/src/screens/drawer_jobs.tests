// Which job Drawer shows.
import test_tabs { BrowserTab, css }
import ../support/readings { figures }
import ../support/steps { click_each, close_till, open_next_day, open_sample_till, record_recount }

with test_tabs

fn job_shown(tab: BrowserTab) -> Text { tab.texts(css(".segmented [aria-pressed=true]")).join(" ") }

fn job_after_a_visit(tab: BrowserTab) -> Text {
  click_each(tab, ["Sell", "Drawer"])
  job_shown(tab)
}

test "Drawer comes back to a recount, or else to “Take out” if anything is coming out" {
  tab = open_sample_till()
  click_each(tab, ["Drawer", "Take out"])
  expect job_after_a_visit(tab) == "Put in"
  click_each(tab, ["Take out", "One dime more", "Put in"])
  expect job_after_a_visit(tab) == "Take out"
  tab.click("Recount")
  expect job_after_a_visit(tab) == "Recount"
  record_recount(tab)
  expect job_shown(tab) == "Take out" and figures(tab).has("Coming out $0.10")
}

test "a recount that's recorded gives way to the side that was chosen before it" {
  tab = open_sample_till()
  side = each("Put in", "Take out")
  click_each(tab, ["Drawer", side, "Recount"])
  record_recount(tab)
  expect job_shown(tab) == side
}

test "Drawer doesn't come back to a recount that was left for a move, or to yesterday's" {
  tab = open_sample_till()
  click_each(tab, ["Drawer", "Recount", "Put in"])
  expect job_after_a_visit(tab) == "Put in"
  tab.click("Recount")
  close_till(tab, [])
  open_next_day(tab)
  expect job_after_a_visit(tab) == "Put in"
}
