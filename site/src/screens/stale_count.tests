// Whatever changes the drawer while it's being counted, Close and its question warn just when the
// count is out of date.
import random
import test_tabs { BrowserTab, css, open_tab }
import ../support/readings { figures }
import ../support/steps { click_each, count, open_sample_till, open_till, recount, sell }

with test_tabs

const warning = "The drawer has changed since this count was begun. Count it again."

const sample_but_ones: List<(Text, Int)> = [
  ("$10 bills", 2), ("$5 bills", 6), ("quarters", 40), ("dimes", 30), ("nickels", 30),
  ("pennies", 50),
]

fn count_sample_but_ones(tab: BrowserTab) {
  for (plural, number) in sample_but_ones { count(tab, [(plural, number)]) }
}

fn serve_late_customer(tab: BrowserTab, name: Str, key: Str) {
  tab.click("Sell")
  sell(tab, [name], [key])
  tab.click("Close")
}

// The verdict, and whether it comes with the warning.
fn outcome(tab: BrowserTab) -> (Text, Bool) {
  (tab.texts(css(".verdict")).join(""), tab.is_visible(warning))
}

test "a late customer's cash brings a warning, until the count matches again" {
  tab = open_sample_till()
  tab.click("Close")
  count(tab, [("$1 bills", 25)])
  count_sample_but_ones(tab)
  serve_late_customer(tab, "Apple", "Card")
  expect outcome(tab) == ("Balanced", false)
  serve_late_customer(tab, "Water", "$1 bill")
  expect outcome(tab) == ("Short by $1.00", true)

  tab.reload()
  other = open_tab("/")
  for either in [tab, other] {
    either.click("Close")
    expect outcome(either) == ("Short by $1.00", true)
  }

  tab.click("Close the till")
  expect tab.has_text(css("dialog"), "Short by $1.00") and tab.has_text(css("dialog"), warning)
  tab.click("Not yet")
  count(tab, [("$1 bills", 26)])
  expect outcome(tab) == ("Balanced", false) and outcome(other) == ("Balanced", false)
}

test "counting on doesn't end the warning, and clearing the count does" {
  tab = open_sample_till()
  tab.click("Close")
  count(tab, [("$1 bills", 25)])
  serve_late_customer(tab, "Water", "$1 bill")
  count_sample_but_ones(tab)
  expect outcome(tab) == ("Short by $1.00", true)

  // Either way the day closes with the same report.
  if each(true, false) {
    click_each(tab, ["Clear the count", "Clear it"])
    count(tab, [("$1 bills", 25)])
    count_sample_but_ones(tab)
    expect outcome(tab) == ("Short by $1.00", false)
  }

  click_each(tab, ["Close the till", "Close it"])
  expect outcome(tab) == ("Short by $1.00", false)
  expect figures(tab).has("Expected $91.00") and figures(tab).has("Counted $90.00")
}

test "breaking a bill brings the warning, though the count is still balanced" {
  tab = open_sample_till()
  tab.click("Close")
  count(tab, [("$1 bills", 25)])
  count_sample_but_ones(tab)
  tab.click("Drawer")
  count(tab, [("quarters", 4)])
  click_each(tab, ["Take out", "One $1 bill more", "Record it", "Close"])
  expect outcome(tab) == ("Balanced", true)
  expect tab.texts(css(".mismatch"))
    == ["$1 bills: counted 25, expected 24", "quarters: counted 40, expected 44"]
}

type Step =
  | count_bills
  | count_coins
  | count_right
  | clear
  | sell_for_bill
  | sell_by_card
  | sell_and_undo
  | take_out_bill
  | swap_bill_for_coin
  | recount
  | reload

// The model keeps only $1 bills and dollar coins, so totals often agree while the pieces don't.
data Dollars { bills: Int = 0, coins: Int = 0 }

fn enter(tab: BrowserTab, plural: Str, number: Int) {
  tab.click("Close")
  count(tab, [(plural, number)])
}

fn move(tab: BrowserTab, coins_in: Int) {
  click_each(tab, ["Drawer", "Put in"])
  count(tab, [("dollar coins", coins_in)])
  click_each(tab, ["Take out", "One $1 bill more", "Record it"])
}

test "the warning shows just while a count that doesn't match is older than what the till holds" {
  set_time_limit(120s)
  var rng = random.new(each(1, 2, 3, 4))
  tabs = [open_till([("$1 bills", 6)]), open_tab("/")]
  var held = Dollars { bills: 6 }, counted = Dollars {}, held_at_first_entry = held
  var steps = Step.all[..] + Step.all + [Step.count_bills, :count_bills, :sell_for_bill]
  rng.shuffle(edit steps)
  for step in steps {
    (tab, watcher) = (tabs[rng.below(2)], tabs[rng.below(2)])
    if counted == Dollars {} { held_at_first_entry = held }
    tab.click("Sell")
    match step {
      :count_bills => {
        counted.bills = rng.below(8)
        enter(tab, "$1 bills", counted.bills)
      }
      :count_coins => {
        counted.coins = rng.below(2)
        enter(tab, "dollar coins", counted.coins)
      }
      :count_right => {
        counted = copy held
        enter(tab, "$1 bills", counted.bills)
        enter(tab, "dollar coins", counted.coins)
      }
      :clear if counted == Dollars {} => {}
      :clear => {
        counted = Dollars {}
        click_each(tab, ["Close", "Clear the count", "Clear it"])
      }
      :sell_for_bill => {
        held.bills += 1
        sell(tab, ["Water"], ["$1 bill"])
      }
      :sell_by_card => sell(tab, ["Water"], ["Card"])
      :sell_and_undo => {
        sell(tab, ["Water"], ["$1 bill"])
        click_each(tab, ["Undo payment", "Undo it", "Void sale", "Void it"])
      }
      :take_out_bill => {
        held.bills -= 1
        move(tab, 0)
      }
      :swap_bill_for_coin => {
        held = Dollars { bills: held.bills - 1, coins: held.coins + 1 }
        move(tab, 1)
      }
      :recount => {
        held.bills += 1
        recount(tab, [("$1 bills", held.bills)])
      }
      :reload => tab.reload()
    }

    is_due = counted != Dollars {} and held != held_at_first_entry and counted != held
    watcher.click("Close")
    expect watcher.is_visible(warning) == is_due
    watcher.click("Close the till")
    expect watcher.has_text(css("dialog"), warning) == is_due
    watcher.click("Not yet")
  }
}
