import test_tabs { css, open_tab, role, wait }
import ./support/readings { figures, lines }
import ./support/steps { offer, open_till, ring_up, sell }

with test_tabs

test "random taps and reloads never break the page" {
  set_time_limit(120s)
  tab = open_till([("$1 bills", 20), ("quarters", 20)])
  sell(tab, ["Coffee"], ["$5 bill"])
  offer(tab, ["Hot dog"], ["$20 bill"])
  tab.run_random_steps(80)
}

test "the volunteer is told when the till can't save" {
  tab = open_till([])
  tab.set_storage_full(true)
  sell(tab, ["Water"], ["$1 bill"])
  expect tab.is_visible("Your changes couldn't be saved on this device.")
}

test "a void that couldn't be saved is saved once there's room" {
  tab = open_till([])
  tab.set_storage_full(true)
  ring_up(tab, ["Cookie"])
  tab.click("Void one Cookie")
  tab.set_storage_full(false)
  wait(10s)
  tab.reload()
  expect lines(tab) == ["VOID 1 × Cookie $0.85"]
}

test "Tab reaches the till roll on every screen that has one, so that keys can scroll it" {
  set_time_limit(120s)
  tab = open_till([])
  for screen in ["Sell", "Drawer", "Journal", "Reports", "Close"] {
    tab.click(screen)
    for _ in 0..30 {
      if tab.is_focused(css(".paper")) { break }
      tab.press("tab")
    }

    expect tab.is_focused(css(".paper"))
  }
}

test "a tab that can never save again goes on saying so, and asks before it's reloaded" {
  first = open_till([])
  second = open_tab("/")
  first.set_storage_full(true)
  sell(first, ["Water"], ["$1 bill"])
  first.click("Dismiss")

  // Once the second tab has saved, the first can't without erasing that.
  first.set_storage_full(false)
  ring_up(second, ["Apple"])
  sell(first, ["Water"], ["$1 bill"])
  wait(1m)
  expect first.texts(role(:alert)).any(text => text.contains("aren't being saved"))
  first.reload()
  expect first.browser_messages() == ["Leave site?"]
}

test "every screen that has fields is found as it was left" {
  (screen, field) = each(
    ("Open", "Who's on the till? (optional)"),
    ("Open", "Number of dimes"),
    ("Sell", "Or part on card"),
    ("Drawer", "Number of dimes"),
    ("Drawer", "What's it for? (optional)"),
    ("Close", "Number of dimes"),
  )

  tab = if screen == "Open" { open_tab("/") } else { open_till([]) }
  tab.click(screen)
  if screen == "Sell" { offer(tab, ["Hot dog"], ["$1 bill"]) }
  if screen == "Drawer" { tab.click(each("Put in", "Take out")) }
  tab.type(field, "2")
  before = figures(tab)
  for key in ["Reports", screen] { tab.click(role(:tab, key)) }
  expect tab.value(field).to_float() == 2.0 and figures(tab) == before
}
