// What the page tests do at the till. readings.tests has what they then read from it.
import test_tabs { BrowserTab, css, open_tab }
import ./readings { saved_till }

pub fn click_each(tab: BrowserTab, labels: [Str]) {
  for label in labels { tab.click(label) }
}

pub fn count(tab: BrowserTab, counts: [(Str, Int)]) {
  for (plural, number) in counts { tab.type("Number of {plural}", "{number}") }
}

// Each screen has one main button, below the till roll.
pub fn press_main(tab: BrowserTab) { tab.click(css("aside .primary")) }

pub fn open_till(counts: [(Str, Int)]) -> BrowserTab {
  tab = open_tab("/")
  count(tab, counts)
  press_main(tab)
  tab
}

pub fn open_sample_till() -> BrowserTab {
  tab = open_tab("/")
  tab.click("Try a sample drawer")
  press_main(tab)
  tab
}

pub fn ring_up(tab: BrowserTab, names: [Str]) {
  for name in names { tab.click(css(".key strong", text: name)) }
}

// Rings up a sale and starts to pay for it. `keys` are those of the money pad.
pub fn offer(tab: BrowserTab, names: [Str], keys: [Str]) {
  ring_up(tab, names)
  press_main(tab)
  click_each(tab, keys)
}

pub fn sell(tab: BrowserTab, names: [Str], keys: [Str]) {
  offer(tab, names, keys)
  tab.click("Complete sale")
}

pub fn flip_odd_money(tab: BrowserTab) {
  click_each(tab, ["Drawer", "Keep odd money for the bank", "Sell"])
}

pub fn start_recount(tab: BrowserTab, counts: [(Str, Int)]) {
  tab.click("Drawer")
  tab.click("Recount")
  count(tab, counts)
}

pub fn record_recount(tab: BrowserTab) {
  tab.click("Record recount")
  tab.click("Record it")
}

pub fn recount(tab: BrowserTab, counts: [(Str, Int)], successor: Str = "") {
  start_recount(tab, counts)
  if not successor.is_empty() { tab.type("Who's taking over? (optional)", successor) }
  record_recount(tab)
}

pub fn close_till(tab: BrowserTab, counts: [(Str, Int)]) {
  tab.click("Close")
  count(tab, counts)
  tab.click("Close the till")
  tab.click("Close it")
}

// Closes the day, and reloads as if its report had been filed but its closing hadn't been saved.
pub fn close_and_lose_it(tab: BrowserTab) {
  still_open = saved_till(tab)
  close_till(tab, [])
  tab.store(:unsent, "till", still_open)
  tab.reload()
}

pub fn open_next_day(tab: BrowserTab) {
  tab.click("Open")
  press_main(tab)
}
