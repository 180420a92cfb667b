// Repeated taps on one spot of a key all go to that key, however the page is scrolled.
import test_tabs { BrowserTab, css }
import ../support/fingers { open_sized, swipe_to_bottom, tap_repeatedly }
import ../support/readings { figures, lines }
import ../support/steps { click_each, close_till, offer, open_sample_till, ring_up, sell }

with test_tabs

test "two taps on Water, below the last sale's change, ring up two Waters" {
  set_time_limit(120s)
  tab = open_sized(each((390, 800), (390, 664), (360, 640)))
  if each(true, false) {
    ring_up(tab, ["Apple"])
    click_each(tab, ["Park", "Park it"])
  }

  sell(tab, ["Lollipop"], ["$20 bill"])
  swipe_to_bottom(tab)
  tap_repeatedly(tab, css(".key strong", text: "Water"), 2, each(200ms, 700ms))
  expect lines(tab) == ["2 × Water $2.00"]
}

test "each tap on the quarter takes a quarter, at the bottom of the page" {
  set_time_limit(120s)
  (height, item, bill, taps, cash, change) = each(
    (800, "Lollipop", "$20 bill", 3, "$20.75", "$20.46"),
    (664, "Hot dog", "$10 bill", 2, "$10.50", "$7.25"),
  )

  tab = open_sized((390, height))
  offer(tab, [item], [bill])
  swipe_to_bottom(tab)
  tap_repeatedly(tab, "quarter", taps, each(200ms, 700ms))
  expect figures(tab)[1..] == ["Cash {cash}", "Change {change}"]
}

test "the page stays put while a line is voided too, and has its own length again for paying" {
  set_time_limit(120s)
  tab = open_sized((390, 664))
  sell(tab, ["Lollipop"], ["$20 bill"])
  swipe_to_bottom(tab)
  tap_repeatedly(tab, css(".key strong", text: "Water"), 3, 200ms)
  tap_repeatedly(tab, "Void one Water", 2, 200ms)
  expect lines(tab) == ["1 × Water $1.00", "VOID 2 × Water $2.00"]
  expect tab.bounding_box(css("html")).y < 0.0
  tab.tap("Pay $1.00")
  expect tab.bounding_box(css("html")).y == 0.0
}

test "four taps on “+” count four bills on Close, and four on “−” count none" {
  set_time_limit(120s)
  gap = each(200ms, 700ms)
  tab = open_sized((390, 800))
  tab.click("Close")
  places = tab.bounding_boxes(css(".stepper"))
  for (button, counted) in [("One $1 bill more", "4"), ("One $1 bill fewer", "")] {
    tap_repeatedly(tab, button, 4, gap)
    expect tab.value("Number of $1 bills") == counted
    expect tab.bounding_boxes(css(".stepper")) == places
  }
}

// The heading's button changes with the first piece, and where it wraps depends on the width.
test "at any width, the drawer is in the same place whether or not anything is counted" {
  set_time_limit(120s)
  tab = open_sample_till()
  (screen, last_count) = each(("Close", 0), ("Open", 0), ("Open", 1))
  if screen == "Open" { close_till(tab, [("dimes", last_count)]) }
  tab.click(screen)
  uncounted = drawer_tops(tab)
  tab.click("One $100 bill more")
  expect drawer_tops(tab) == uncounted
}

fn drawer_tops(tab: BrowserTab) -> List<F64> {
  var tops = List<F64>()
  for width in 320..1000 by 25 {
    tab.resize(width, 800)
    tops.push(tab.bounding_box(css(".drawer")).y)
  }

  tops
}
