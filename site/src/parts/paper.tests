// These use the print styles on one long page. test/printing.mjs presses the buttons, and checks
// the sheets.
import test_tabs { BrowserTab, css }
import ../support/readings { figures, lines }
import ../support/steps { close_till, open_till, ring_up, sell }

with test_tabs

fn shows_only_paper(tab: BrowserTab) -> Bool { tab.texts(css(".till")) == tab.texts(css(".paper")) }

test "a report that's longer than the screen is printed whole, and by itself" {
  set_time_limit(120s)
  tab = open_till([("$1 bills", 1)])
  sell(tab, ["Apple"], ["Card"])
  for _ in 0..12 { ring_up(tab, ["Cookie"]) }
  close_till(tab, [])
  on_screen = figures(tab)
  expect on_screen.count(figure => figure == "Cookie $0.85") == 12
  expect on_screen.last() == "Difference −$1.00" and not shows_only_paper(tab)

  // The widths are those of a till roll, and of a sheet each way up.
  tab.set_printing(true)
  for width in [280, 740, 980] {
    tab.resize(width, 500)
    expect figures(tab) == on_screen and shows_only_paper(tab)
    expect not tab.overflows_horizontally(css("html"))

    var bottom = 0.0
    for row in tab.bounding_boxes(css(".figure")) {
      expect row.y >= bottom
      bottom = row.y + row.height
    }

    // A box that ended above the last row would scroll, and paper can't.
    expect bottom > 1000.0
    for selector in [".paper", "aside", ".station", "main", ".till", "body"] {
      box = tab.bounding_box(css(selector))
      expect box.y + box.height >= bottom
    }
  }
}

test "a receipt is printed with its voided lines, and without the journal" {
  set_time_limit(120s)
  tab = open_till([])
  ring_up(tab, ["Cookie"])
  tab.click("Void one Cookie")
  sell(tab, ["Apple"], ["Card"])
  tab.click("Journal")
  tab.click("Show sale 1")
  tab.set_printing(true)
  expect lines(tab) == ["VOID 1 × Cookie $0.85", "1 × Apple $0.70"]
  expect figures(tab) == ["Total $0.70", "Card $0.70"] and shows_only_paper(tab)
}

test "a report that can't be saved is printed without the warning" {
  set_time_limit(120s)
  tab = open_till([])
  tab.set_storage_full(true)
  close_till(tab, [])
  expect tab.is_visible(css(".alert"))
  tab.set_printing(true)
  expect shows_only_paper(tab)
}
