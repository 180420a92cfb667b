// What the page tests do at the till. readings.tests has what they then read from it.
import test_tabs { BrowserTab, css, open_tab }

pub fn count(tab: BrowserTab, counts: [(Str, Int)]) {
  for (plural, number) in counts { tab.type("Number of {plural}", "{number}") }
}

// Each screen has one main button, below the till roll.
pub fn press_main(tab: BrowserTab) { tab.click(css("aside .primary")) }

pub fn open_till(counts: [(Str, Int)]) -> BrowserTab {
  tab = open_tab("/")
  count(tab, counts)
  press_main(tab)
  tab
}

pub fn open_sample_till() -> BrowserTab {
  tab = open_tab("/")
  tab.click("Try a sample drawer")
  press_main(tab)
  tab
}

pub fn ring_up(tab: BrowserTab, names: [Str]) {
  for name in names { tab.click(css(".key strong", text: name)) }
}

// Rings up a sale and starts to pay for it. `keys` are those of the money pad.
pub fn offer(tab: BrowserTab, names: [Str], keys: [Str]) {
  ring_up(tab, names)
  press_main(tab)
  for key in keys { tab.click(key) }
}

pub fn sell(tab: BrowserTab, names: [Str], keys: [Str]) {
  offer(tab, names, keys)
  tab.click("Complete sale")
}

pub fn flip_odd_money(tab: BrowserTab) {
  for key in ["Drawer", "Keep odd money for the bank", "Sell"] { tab.click(key) }
}

pub fn start_recount(tab: BrowserTab, counts: [(Str, Int)]) {
  tab.click("Drawer")
  tab.click("Recount")
  count(tab, counts)
}

pub fn record_recount(tab: BrowserTab) {
  tab.click("Record recount")
  tab.click("Record it")
}

pub fn recount(tab: BrowserTab, counts: [(Str, Int)], successor: Str = "") {
  start_recount(tab, counts)
  if not successor.is_empty() { tab.type("Who's taking over? (optional)", successor) }
  record_recount(tab)
}

pub fn close_till(tab: BrowserTab, counts: [(Str, Int)]) {
  tab.click("Close")
  count(tab, counts)
  tab.click("Close the till")
  tab.click("Close it")
}

pub fn open_next_day(tab: BrowserTab) {
  tab.click("Open")
  press_main(tab)
}
