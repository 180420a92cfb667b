import test_tabs { css, open_tab, role }
import ./support/readings { figures }
import ./support/steps { offer, open_till, sell }

with test_tabs

test "random taps and reloads never break the page" {
  set_time_limit(120s)
  tab = open_till([("$1 bills", 20), ("quarters", 20)])
  sell(tab, ["Coffee"], ["$5 bill"])
  offer(tab, ["Hot dog"], ["$20 bill"])
  tab.run_random_steps(80)
}

test "Tab reaches the till roll on every screen that has one, so that keys can scroll it" {
  set_time_limit(120s)
  tab = open_till([])
  for screen in ["Sell", "Drawer", "Journal", "Reports", "Close"] {
    tab.click(screen)
    for _ in 0..30 {
      if tab.is_focused(css(".paper")) { break }
      tab.press("tab")
    }

    expect tab.is_focused(css(".paper"))
  }
}

test "every screen that has fields is found as it was left" {
  (screen, field) = each(
    ("Open", "Who's on the till? (optional)"),
    ("Open", "Number of dimes"),
    ("Sell", "Or part on card"),
    ("Drawer", "Number of dimes"),
    ("Drawer", "What's it for? (optional)"),
    ("Close", "Number of dimes"),
  )

  tab = if screen == "Open" { open_tab("/") } else { open_till([]) }
  tab.click(screen)
  if screen == "Sell" { offer(tab, ["Hot dog"], ["$1 bill"]) }
  if screen == "Drawer" { tab.click(each("Put in", "Take out")) }
  tab.type(field, "2")
  before = figures(tab)
  for key in ["Reports", screen] { tab.click(role(:tab, key)) }
  expect tab.value(field).to_float() == 2.0 and figures(tab) == before
}
