// A day with an undone payment and recounts, on a phone and then on paper.
import test_tabs { BrowserTab, css }
import ./rules/cash { Piece }
import ./support/steps { click_each, close_till, open_sample_till, recount, sell, start_recount }

with test_tabs

fn expect_in_view(tab: BrowserTab, selector: Str) {
  expect not tab.overflows_horizontally(css("html"))
  for box in tab.bounding_boxes(css(selector)) {
    expect box.x >= 0.0 and box.x + box.width <= 390.0
    expect box.y >= 0.0 and box.y + box.height <= 800.0
  }
}

test "undoing and recounting fit a phone, and are printed with the report" {
  set_time_limit(120s)
  tab = open_sample_till()
  tab.resize(390, 800)
  sell(tab, ["Lollipop"], ["$20 bill"])
  tab.click("Undo payment")
  expect_in_view(tab, "dialog :is(p, .counted, button)")
  tab.click("Undo it")
  sell(tab, [], ["$1 bill"])
  click_each(tab, ["Journal", "Show sale 1"])
  expect_in_view(tab, "aside footer button")
  expect not tab.overflows_horizontally(css("aside footer button"))

  recount(tab, [], successor: "Lunch")
  start_recount(tab, Piece.all.map(piece => (piece.plural, 9999)))
  tab.type("Who's taking over? (optional)", "W".repeat(40))
  tab.click("Record recount")
  expect_in_view(tab, "dialog :is(p, button)")
  expect not tab.overflows_horizontally(css("dialog"))
  tab.click("Record it")
  close_till(tab, [])
  verdict = tab.bounding_box(css("tbody tr > :last-child"))
  expect verdict.x + verdict.width <= 390.0 and not tab.overflows_horizontally(css("html, .paper"))

  on_screen = tab.texts(css(".undone, .turn"))
  expect on_screen.size == 4
  tab.set_printing(true)
  tab.resize(280, 500)
  expect tab.texts(css(".undone, .turn")) == on_screen
  expect not tab.overflows_horizontally(css("html"))
}
