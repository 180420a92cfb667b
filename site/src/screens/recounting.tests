import test_tabs { BrowserTab, css, open_tab, wait }
import ../support/readings { figures, objection, pile, readout, saved_till }
import ../support/steps {
  click_each, close_till, count, offer, open_next_day, open_sample_till, open_till, record_recount,
  recount, sell, start_recount,
}

with test_tabs

const name_field = "Who's taking over? (optional)"

fn says_started_over(tab: BrowserTab) -> Bool {
  tab.is_visible("What the till holds has changed, so the recount has started over.")
}

fn counts_listed(tab: BrowserTab) -> List<Text> { tab.texts(css(".turn")) }

test "a recount starts from what the till holds, and shows what differs" {
  tab = open_sample_till()
  start_recount(tab, [])
  expect tab.value("Number of quarters") == "40" and tab.texts(css(".verdict")) == ["Balanced"]
  expect tab.has_text(css("hgroup"), "Leave out money from an unfinished payment.")
  count(tab, [("quarters", 38), ("dimes", 32)])
  expect figures(tab) == ["The till holds $90.00", "Counted $89.70", "Difference −$0.30"]
  expect tab.texts(css(".differs"))
    == ["quarters: counted 38 against 40", "dimes: counted 32 against 30"]
}

test "nothing is recorded until it's confirmed" {
  tab = open_sample_till()
  before = saved_till(tab)
  start_recount(tab, [("quarters", 0)])
  tab.type(name_field, " Lunch ")
  tab.click("Record recount")
  expect tab.has_text(
    css("dialog"),
    "Short by $10.00. The till will hold $80.00. Lunch takes over.",
  )
  tab.click("Not yet")
  expect saved_till(tab) == before
  record_recount(tab)
  tab.reload()
  tab.click("Drawer")
  expect readout(tab) == "In the drawer $80.00"
  expect tab.is_visible("Recounted at 9:00 AM: Short by $10.00")
}

test "a payment that's under way goes by the recount, and the loss shows at closing" {
  tab = open_sample_till()
  offer(tab, ["Hot dog", "Cookie"], ["$5 bill"])
  expect pile(tab) == [(:quarter, 3), (:dime, 1), (:nickel, 1)]
  start_recount(tab, [("quarters", 0)])
  expect tab.texts(css(".verdict")) == ["Short by $10.00"]
  record_recount(tab)
  expect readout(tab) == "In the drawer $80.00"
  tab.click("Sell")
  expect figures(tab) == ["Total $4.10", "Cash $5.00", "Change $0.90"] and pile(tab) == [(:dime, 9)]
  tab.click("Complete sale")
  close_till(tab, [
    ("$10 bills", 2), ("$5 bills", 7), ("$1 bills", 25), ("dimes", 21), ("nickels", 30),
    ("pennies", 50),
  ])
  expect figures(tab)[6..11] == [
    "+ Taken $5.00", "− Given back $0.90", "Expected $94.10", "Counted $84.10",
    "Difference −$10.00",
  ]
  expect tab.count(css(".mismatch")) == 0
  expect counts_listed(tab)
    == ["Recount at 9:00 AM −$10.00 quarters: counted 0 against 40", "Closing $0.00"]
}

test "Close and the report list each count, with who was on the till up to it" {
  tab = open_tab("/")
  tab.click("Try a sample drawer")
  tab.type("Who's on the till? (optional)", "Morning")
  tab.click("Open with $90.00")
  recount(tab, [("$1 bills", 24)], successor: "Lunch")
  wait(5m)
  recount(tab, [("$1 bills", 25), ("quarters", 36)])
  tab.click("Close")
  expect counts_listed(tab).last() == "Lunch · Closing: not counted yet"
  count(tab, [
    ("$10 bills", 2), ("$5 bills", 6), ("$1 bills", 25), ("quarters", 36), ("dimes", 31),
    ("nickels", 30), ("pennies", 50),
  ])
  listed: List<Text> = [
    "Morning · Recount at 9:00 AM −$1.00 $1 bills: counted 24 against 25",
    "Lunch · Recount at 9:05 AM $0.00 $1 bills: counted 25 against 24 quarters: counted 36 against 40",
    "Lunch · Closing $0.10 dimes: counted 31 against 30",
  ]
  expect tab.is_visible("Counts") and counts_listed(tab) == listed
  expect tab.texts(css(".mismatch")) == ["dimes: counted 31, expected 30"]
  expect tab.texts(css(".verdict")) == ["Short by $0.90"]

  click_each(tab, ["Close the till", "Close it"])
  open_next_day(tab)
  tab.reload()
  tab.click("Reports")
  expect counts_listed(tab) == listed and tab.is_visible("On the till: Morning, then Lunch")
  expect figures(tab)[6..9] == ["Expected $90.00", "Counted $89.10", "Difference −$0.90"]
  expect tab.texts(css("tbody tr > *"))[1..] == ["Morning, then Lunch", "$0.00", "Short by $0.90"]
  tab.click("Close")
  expect not tab.is_visible("Counts")
}

test "expected cash can fall below zero" {
  tab = open_till([])
  start_recount(tab, [("$20 bills", 1)])
  expect tab.texts(css(".verdict")) == ["Over by $20.00"]
  record_recount(tab)
  click_each(tab, ["Take out", "One $20 bill more", "Record it", "Close"])
  expect figures(tab)[0] == "Expected −$20.00" and counts_listed(tab).last() == "Closing $0.00"
  tab.click("Close the till")
  expect tab.has_text(css("dialog"), "Over by $20.00.")
  tab.click("Close it")
  expect figures(tab)[8..11] == ["Expected −$20.00", "Counted $0.00", "Difference $20.00"]
  expect counts_listed(tab)
    == ["Recount at 9:00 AM $20.00 $20 bills: counted 1 against 0", "Closing $0.00"]
  expect tab.texts(css(".verdict")) == ["Over by $20.00"]
}

test "a recount waits for a slip, starts over after a sale, and leaves the closing count alone" {
  tab = open_sample_till()
  tab.click("Close")
  count(tab, [("pennies", 7)])
  start_recount(tab, [])
  tab.type("Number of quarters", "4o")
  expect tab.is_disabled("Record recount")
  expect objection(tab) == "Enter a whole number from 0 to 9,999 for the quarters."
  count(tab, [("quarters", 39)])
  tab.click("Sell")
  sell(tab, ["Water"], ["$1 bill"])
  tab.click("Drawer")
  expect tab.value("Number of quarters") == "40" and tab.value("Number of $1 bills") == "26"
  expect says_started_over(tab)
  record_recount(tab)
  tab.click("Close")
  expect tab.value("Number of pennies") == "7" and figures(tab).has("Counted $0.07")

  start_recount(tab, [])
  expect not says_started_over(tab)
}

test "a sale by card leaves a recount alone, and a move starts it over but for the name" {
  tab = open_sample_till()
  start_recount(tab, [("quarters", 39)])
  tab.type(name_field, "Lunch")
  tab.click("Sell")
  sell(tab, ["Water"], ["Card"])
  click_each(tab, ["Drawer", "Put in", "One quarter more", "Recount"])
  expect tab.value("Number of quarters") == "39" and not says_started_over(tab)
  expect tab.is_focused("Recount")
  click_each(tab, ["Put in", "Record it", "Recount"])
  expect tab.value("Number of quarters") == "41" and says_started_over(tab)
  expect tab.value(name_field) == "Lunch"
}

test "another tab's recount starts this one over, even while its question is up" {
  tab = open_sample_till()
  start_recount(tab, [("quarters", 39)])
  tab.click("Record recount")
  recount(open_tab("/"), [("quarters", 12)])
  expect not tab.is_visible("Record it") and says_started_over(tab)
  expect tab.value("Number of quarters") == "12"
}

test "a tab that's out of date can't record its recount on another drawer, or on another day" {
  tab = open_till([("pennies", 5)])
  start_recount(tab, [("pennies", 4)])
  is_same_day = each(true, false)
  (was, now) = if is_same_day { ("[5,", "[6,") } else { ("-03-01T", "-03-02T") }
  newer = saved_till(tab).replace(was, now)
  tab.store(:unsent, "till", newer, is_heard: false)
  record_recount(tab)
  expect saved_till(tab) == newer
  if is_same_day {
    expect says_started_over(tab) and tab.value("Number of pennies") == "6"
  } else {
    expect tab.is_visible("The day's figures have changed. Please check the count again.")
  }
}

test "a recount isn't carried into the next day" {
  tab = open_till([])
  start_recount(tab, [("dimes", 3)])
  tab.type(name_field, "Lunch")
  close_till(tab, [])
  open_next_day(tab)
  start_recount(tab, [])
  expect tab.value("Number of dimes") == "" and tab.value(name_field) == ""
  expect not says_started_over(tab)
}

test "a kind that has gone past 9,999 has to be corrected before a recount is recorded" {
  tab = open_sample_till()
  tab.click("Drawer")
  count(tab, [("pennies", 9999)])
  click_each(tab, ["Record it", "Recount"])
  expect readout(tab) == "In the drawer $189.99"
  expect tab.value("Number of pennies") == "10049" and tab.is_disabled("Record recount")
  expect objection(tab) == "Enter a whole number from 0 to 9,999 for the pennies."
  count(tab, [("pennies", 9999)])
  tab.click("Record recount")
  expect tab.has_text(
    css("dialog"),
    "Short by $0.50. The till will hold $189.49. The same volunteer stays on.",
  )
}
