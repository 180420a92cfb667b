import test_tabs
import ../support/readings { saved_till }
import ../support/steps { click_each, open_till }

with test_tabs

// Every way to change a sale of one Water. The last key of each makes the change.
const changes: List<List<Text>> = [
  ["Void one Water"],
  ["Void sale", "Void it"],
  ["Park", "Park it"],
  ["Park", "Park it", "Resume Sale 1"],
  ["Pay $1.00", "$1 bill", "Complete sale"],
  ["Pay $1.00", "$1 bill", "Complete sale", "Undo payment", "Undo it"],
  ["Pay $1.00", "$1 bill", "Complete sale", "Journal", "Show sale 1", "Refund", "Refund it"],
]

test "a tab that's out of date can't change another day's sale that has the same number" {
  keys = changes[each(0..changes.size)]
  tab = open_till([])
  steps.ring_up(tab, ["Water"])
  click_each(tab, keys[..keys.size - 1])

  next_day = saved_till(tab).replace("-03-01T", "-03-02T")
  tab.store(:unsent, "till", next_day, is_heard: false)
  tab.click(keys[keys.size - 1])
  expect saved_till(tab) == next_day
  expect tab.is_visible("That sale has changed. Please look at it again.")
}
