import clock { FakeClock }
import test_tabs { BrowserTab, css, open_blank_tab, wait }
import ../support/steps { click_each, open_till, press_main, ring_up, sell }

with test_tabs

fn column(tab: BrowserTab, number: Int) -> List<Text> {
  tab.texts(css("tbody tr > :nth-child({number})"))
}

test "the journal lists every sale, newest first, with its voided lines" {
  tab = open_till([])
  tab.click("Journal")
  expect tab.is_visible("Nothing has been rung up yet.")
  tab.click("Sell")
  sell(tab, ["Coffee"], ["$2 bill", "They'll donate $0.25"])
  sell(tab, ["Soda", "Soda"], ["Card"])
  sell(tab, ["Donut"], ["$1 bill", "Rest on card"])
  ring_up(tab, ["Apple", "Cookie"])
  tab.click("Void one Apple")
  tab.click("Journal")
  expect column(tab, 3) == ["Apple (void), Cookie", "Donut", "2 × Soda", "Coffee"]
  expect column(tab, 4) == ["Unpaid", "Cash and card", "Card", "Cash"]
  expect column(tab, 5) == ["$0.85", "$1.35", "$2.80", "$1.75"]
  expect tab.texts(css(".stats dd")) == ["$5.90", "$3.15", "$0.25", "1"]
}

// 9:15 AM on January 8, 2027.
const first_sale_ms = 1_799_399_700_000

fn sell_through_the_day(tab: BrowserTab) {
  for (pause, name) in [(0m, "Water"), (33m, "Apple"), (52m, "Cookie"), (145m, "Soda")] {
    wait(pause)
    sell(tab, [name], ["Card"])
  }

  tab.click("Journal")
}

// The numbers of the sales that a search finds.
fn found_by(tab: BrowserTab, search: Str) -> List<Text> {
  tab.type("Search", search)
  wait(1s)
  tab.texts(css(".row-link"))
}

test "search finds a time that's shown, and not a date that isn't"
    with Clock = FakeClock { ms: first_sale_ms } {
  tab = open_till([])
  sell_through_the_day(tab)
  for search in ["9:48", "9:48 AM", "2", "apple"] { expect found_by(tab, search) == ["2"] }
  for search in ["2027", "Jan"] { expect found_by(tab, search) == [] }

  // As text, 10:40 and 1:05 would come first.
  expect found_by(tab, "") == ["4", "3", "2", "1"]
  tab.click("Time")
  expect column(tab, 1) == ["1", "2", "3", "4"]
}

const date_words: List<Text> = ["2027", "27", "jan", "january", "fri", "1/8", "01-08", "8.1", "utc"]

test "a search finds just the rows whose number, time, items or status show its words"
    with Clock = FakeClock { ms: first_sale_ms } {
  set_time_limit(120s)
  (language, zone) = each(("en-US", "UTC"), ("de", "Asia/Kolkata"))
  tab = open_blank_tab()
  tab.set_language(language)
  tab.set_time_zone(zone)
  tab.visit("/")
  press_main(tab)
  sell(tab, ["Water"], ["$1 bill"])
  ring_up(tab, ["Soda", "Soda", "Donut"])
  click_each(tab, ["Void sale", "Void it"])
  sell_through_the_day(tab)

  // It tries each cell, the totals too, and then each word.
  columns = List.filled_by(5, at => column(tab, at + 1))
  cells = columns.flat_map(texts => texts)
  for search in Set.of(cells + cells.flat_map(words_of) + date_words) {
    var showing = List<Text>()
    for row, number in columns[0] {
      shown = columns[..4].map(texts => texts[row].lower_ascii()).join(" ")
      if words_of(search).all(word => shown.contains(word)) { showing.push(number) }
    }

    expect found_by(tab, search) == showing
  }
}

fn words_of(text: Str) -> List<Text> { text.lower_ascii().split(' ').list().map(word => "{word}") }
