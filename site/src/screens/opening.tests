import test_tabs { css, open_tab, role }
import ../support/readings { figures, objection, readout, saved_till }
import ../support/steps { click_each, close_till, count, open_till }

with test_tabs

test "the count is added up as it's typed and tapped, and opens the till" {
  tab = open_tab("/")
  count(tab, [("$5 bills", 3), ("quarters", 7)])
  tab.click("One dime more")
  tab.click("One quarter fewer")
  expect tab.is_disabled("One penny fewer")
  expect figures(tab) == ["3 × $5 $15.00", "6 quarters $1.50", "1 dime $0.10", "Total $16.60"]
  expect tab.count(css(".money-five .bill")) == 3 and tab.count(css(".coin")) == 7
  tab.click("Open with $16.60")
  expect readout(tab) == "In the drawer $16.60"
}

test "a half-finished count outlasts a reload" {
  tab = open_tab("/")
  count(tab, [("dimes", 12)])
  tab.reload()
  expect tab.value("Number of dimes") == "12"
}

test "an entry that isn't a count adds nothing" {
  tab = open_tab("/")
  tab.type("Number of dimes", each("-3", "1.5", "ten", "10000", ""))
  expect figures(tab) == ["Total $0.00"]
}

test "the sample drawer can be filled in, and is only cleared once that's confirmed" {
  tab = open_tab("/")
  tab.click("Try a sample drawer")
  expect tab.is_visible("Open with $90.00")
  click_each(tab, ["Clear the count", "Keep it"])
  expect figures(tab).last() == "Total $90.00"
  click_each(tab, ["Clear the count", "Clear it"])
  expect figures(tab) == ["Total $0.00"]
}

test "a saved day that's been tampered with is set aside" {
  tab = open_till([("pennies", 7)])
  saved = saved_till(tab)
  tab.store(:unsent, "till", saved.replace(`"drawer":{"counts":[7`, `"drawer":{"counts":[6`))
  tab.reload()
  expect tab.has_text(role(:alert), "doesn't add up") and readout(tab) == "Closed"
}

test "a volunteer's name outlasts a look at the products, and is for that day alone" {
  tab = open_tab("/")
  tab.type("Who's on the till? (optional)", "Ana")
  click_each(tab, ["Products", "Open", "Open with $0.00"])
  close_till(tab, [])
  expect tab.is_visible("On the till: Ana")
  tab.click("Open")
  expect tab.value("Who's on the till? (optional)") == ""
}

test "the till can't be opened until each mistyped count is put right" {
  tab = open_tab("/")
  tab.click("Try a sample drawer")
  tab.type("Number of quarters", "4o")
  tab.type("Number of dimes", "10000")
  expect tab.is_disabled(css("aside .primary"))
  expect objection(tab) == "Enter a whole number from 0 to 9,999 for the quarters and dimes."
  tab.type("Number of quarters", "40")
  expect tab.is_disabled(css("aside .primary"))
  expect objection(tab) == "Enter a whole number from 0 to 9,999 for the dimes."
  tab.type("Number of dimes", "")
  expect objection(tab) == ""
  tab.click("Open with $87.00")
  expect readout(tab) == "In the drawer $87.00"
}

test "a step, the sample drawer and clearing each replace a mistyped count" {
  tab = open_tab("/")
  for (key, left) in [
    ("Try a sample drawer", ""),
    ("Clear the count", ""),
    ("One $2 bill more", "1"),
  ] {
    tab.type("Number of $2 bills", "1o")
    tab.click(key)
    if key == "Clear the count" { tab.click("Clear it") }
    expect tab.value("Number of $2 bills") == left and objection(tab) == ""
  }
}

test "a mistyped count stays while another tab counts, until it counts that piece" {
  first = open_tab("/")
  second = open_tab("/")
  first.type("Number of quarters", "4o")
  count(second, [("dimes", 3)])
  expect first.value("Number of quarters") == "4o" and first.is_disabled("Open with $0.30")
  count(second, [("quarters", 4)])
  expect first.value("Number of quarters") == "4" and first.is_enabled("Open with $1.30")
}

test "a question about the opening count can't clear another tab's closing count" {
  first = open_tab("/")
  click_each(first, ["Try a sample drawer", "Clear the count"])
  second = open_tab("/")
  click_each(second, ["Open with $90.00", "Close", "One dime more"])
  first.click("Clear it")
  expect first.is_visible("The day's figures have changed. Please check the count again.")
  expect second.value("Number of dimes") == "1"
}
