// What fits a phone or a tablet, and what a volunteer can see there without scrolling.
import random
import test_tabs { BrowserTab, css }
import ./rules/cash { Piece }
import ./support/fingers { open_sized }
import ./support/steps {
  click_each, close_till, flip_odd_money, offer, open_till, recount, sell, start_recount,
}

with test_tabs

test "every screen fits a phone and a tablet, and a sale can be completed without scrolling" {
  set_time_limit(120s)
  (width, height) = each((360, 740), (768, 1024), (1024, 768))
  tab = open_till([("$1 bills", 20), ("quarters", 20)])
  tab.resize(width, height)
  sell(tab, ["Coffee"], ["$5 bill"])
  offer(tab, ["Hot dog"], ["$20 bill"])
  for screen in ["Drawer", "Journal", "Products", "Reports", "Close", "Sell"] {
    tab.click(screen)
    expect not tab.overflows_horizontally(css("html"))
  }

  button = tab.bounding_box("Complete sale")
  expect button.y + button.height <= F64(height)
}

// Taps each key, and checks that no key moves, and that what's due ends above the bottom buttons.
fn tap_money(tab: BrowserTab, keys: [Str]) {
  places = tab.bounding_boxes(css(".pad button"))
  for key in keys {
    tab.press_in(key, "enter")  // A key that's clicked shrinks for a moment.
    expect tab.bounding_boxes(css(".pad button")) == places

    edge = tab.bounding_box(css("aside footer")).y
    for box in tab.bounding_boxes(
      css(".due :is(.figure, .problem, .counted, .advice, .advice *)")
    ) {
      expect box.y >= 0.0 and box.y + box.height <= edge
    }
  }
}

test "a phone shows the change, its pieces, the advice and its button" {
  set_time_limit(120s)
  tab = open_sized((390, 800))
  is_swap = each(true, false)
  if is_swap { offer(tab, ["Apple"], []) } else { offer(tab, ["Hot dog", "Cookie"], []) }
  tap_money(tab, [if is_swap { "$10 bill" } else { "$5 bill" }])
  expect tab.is_visible(if is_swap { "Swap it" } else { "Add it" })
}

test "so it does for any product, paid for with any bill and another piece" {
  set_time_limit(120s)
  bill = Piece.all[each(Int(Piece.one)..Piece.all.size)]
  var rng = random.new(u64(Int(bill)))
  tab = open_sized((390, 800))
  names = tab.texts(css(".key strong"))
  for _ in 0..4 {
    offer(tab, [names[rng.below(names.size)]], [])
    tap_money(tab, [bill.singular, Piece.all[rng.below(Piece.all.size)].singular])
    click_each(tab, ["Cancel payment", "Void sale", "Void it"])
  }
}

test "and while odd money is kept" {
  set_time_limit(120s)
  tab = open_sized((390, 800))
  flip_odd_money(tab)
  offer(tab, ["Lollipop"], [])
  tap_money(tab, ["half dollar", "half dollar", "$2 bill"])
}

test "a phone shows the switch for odd money and its three kinds without scrolling" {
  set_time_limit(120s)
  tab = open_sized((390, 800))
  click_each(tab, ["Drawer", each("Put in", "Recount")])
  expect tab.has_text(css(".odd-money"), "$2 bills, dollar coins and half dollars")
  box = tab.bounding_box(css(".odd-money"))
  expect box.y >= 0.0 and box.y + box.height <= tab.bounding_box(css("aside footer")).y
  expect not tab.overflows_horizontally(css("html, .odd-money"))
}

fn expect_in_view(tab: BrowserTab, selector: Str) {
  expect not tab.overflows_horizontally(css("html"))
  for box in tab.bounding_boxes(css(selector)) {
    expect box.x >= 0.0 and box.x + box.width <= 390.0
    expect box.y >= 0.0 and box.y + box.height <= 800.0
  }
}

test "undoing and recounting fit a phone, and are printed with the report" {
  set_time_limit(120s)
  tab = open_sized((390, 800))
  sell(tab, ["Lollipop"], ["$20 bill"])
  tab.click("Undo payment")
  expect_in_view(tab, "dialog :is(p, .counted, button)")
  tab.click("Undo it")
  sell(tab, [], ["$1 bill"])
  click_each(tab, ["Journal", "Show sale 1"])
  expect_in_view(tab, "aside footer button")
  expect not tab.overflows_horizontally(css("aside footer button"))

  recount(tab, [], successor: "Lunch")
  start_recount(tab, Piece.all.map(piece => (piece.plural, 9999)))
  tab.type("Who's taking over? (optional)", "W".repeat(40))
  tab.click("Record recount")
  expect_in_view(tab, "dialog :is(p, button)")
  expect not tab.overflows_horizontally(css("dialog"))
  tab.click("Record it")
  close_till(tab, [])
  verdict = tab.bounding_box(css("tbody tr > :last-child"))
  expect verdict.x + verdict.width <= 390.0 and not tab.overflows_horizontally(css("html, .paper"))

  on_screen = tab.texts(css(".undone, .turn"))
  expect on_screen.size == 4
  tab.set_printing(true)
  tab.resize(280, 500)
  expect tab.texts(css(".undone, .turn")) == on_screen
  expect not tab.overflows_horizontally(css("html"))
}
