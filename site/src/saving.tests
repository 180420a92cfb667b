// Whatever a volunteer changes is either saved, or they're warned for as long as it isn't.
import test_tabs { BrowserTab, open_tab, role, wait }
import ./support/readings { lines }
import ./support/steps { click_each, open_till, ring_up, sell }

with test_tabs

// There's one for each kind of thing that's saved.
const changes: List<List<Text>> = [
  ["Void one Water"],
  ["Pay $1.00", "Card", "Complete sale"],
  ["Pay $1.00", "Card", "Complete sale", "Undo payment", "Undo it"],
  ["Drawer", "One dime more", "Record it"],
  ["Drawer", "Recount", "Record recount", "Record it"],
  ["Drawer", "Keep odd money for the bank"],
  ["Close", "One dime more"],
  ["Close", "Close the till", "Close it"],
  ["Products", "Edit Soda", "Remove", "Remove it"],
]

fn all_saved(tab: BrowserTab) -> List<Text?> {
  tab.stored_keys(:unsent).map(key => tab.stored(:unsent, key))
}

fn is_warning(tab: BrowserTab) -> Bool {
  tab.texts(role(:alert)).any(text => text.contains("aren't being saved"))
}

fn with_unsaved_change() -> BrowserTab {
  tab = open_till([])
  ring_up(tab, ["Water"])
  tab.set_storage_full(true)
  click_each(tab, changes[each(0..changes.size)])
  tab
}

test "any change is saved once there's room, and the warnings then stop" {
  set_time_limit(120s)
  tab = with_unsaved_change()
  before = all_saved(tab)
  tab.set_storage_full(false)
  wait(5s)
  expect all_saved(tab) != before and not is_warning(tab)
  tab.reload()
  expect tab.browser_messages() == []
}

test "until then there's a warning that stays, and a reload asks first" {
  set_time_limit(120s)
  tab = with_unsaved_change()
  tab.click("Dismiss")
  wait(5s)
  expect is_warning(tab)
  tab.reload()
  expect tab.browser_messages() == ["Leave site?"]
}

test "whichever saved thing is damaged, the page says so" {
  set_time_limit(120s)
  tab = open_till([])
  click_each(tab, ["Products", "Edit Soda", "Remove", "Remove it", "Reports"])
  expect tab.count(role(:alert)) == 0

  for key in tab.stored_keys(:unsent) {
    whole = tab.stored(:unsent, key) else panic("the key was just listed")
    for damaged in ["7", whole.first_bytes(whole.size / 2)] {
      tab.store(:unsent, key, damaged)
      tab.reload()
      expect tab.count(role(:alert)) == 1
    }

    tab.store(:unsent, key, whole)
  }

  for damaged in ["7", `{"shift":`] {
    tab.store_file("days/1", damaged.bytes)
    tab.reload()
    tab.click("Reports")
    expect tab.count(role(:alert)) == 1
  }
}

test "the volunteer is told when the till can't save" {
  tab = open_till([])
  tab.set_storage_full(true)
  sell(tab, ["Water"], ["$1 bill"])
  expect tab.is_visible("Your changes couldn't be saved on this device.")
}

test "a void that couldn't be saved is saved once there's room" {
  tab = open_till([])
  tab.set_storage_full(true)
  ring_up(tab, ["Cookie"])
  tab.click("Void one Cookie")
  tab.set_storage_full(false)
  wait(10s)
  tab.reload()
  expect lines(tab) == ["VOID 1 × Cookie $0.85"]
}

test "a tab that can never save again goes on saying so, and asks before it's reloaded" {
  first = open_till([])
  second = open_tab("/")
  first.set_storage_full(true)
  sell(first, ["Water"], ["$1 bill"])
  first.click("Dismiss")

  // Once the second tab has saved, the first can't without erasing that.
  first.set_storage_full(false)
  ring_up(second, ["Apple"])
  sell(first, ["Water"], ["$1 bill"])
  wait(1m)
  expect is_warning(first)
  first.reload()
  expect first.browser_messages() == ["Leave site?"]
}
