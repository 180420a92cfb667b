import clock { FakeClock }
import test_tabs { BrowserTab, css, open_blank_tab, wait }
import ../support/readings { figures, lines, pile, readout }
import ../support/steps { click_each, close_till, count, open_till, press_main, ring_up, sell }

with test_tabs

fn start_refund(tab: BrowserTab) {
  tab.click("Journal")
  tab.click("Show sale 1")
  tab.click("Refund")
}

fn column(tab: BrowserTab, number: Int) -> List<Text> {
  tab.texts(css("tbody tr > :nth-child({number})"))
}

test "the journal lists every sale, newest first, with its voided lines" {
  tab = open_till([])
  tab.click("Journal")
  expect tab.is_visible("Nothing has been rung up yet.")
  tab.click("Sell")
  sell(tab, ["Coffee"], ["$2 bill", "They'll donate $0.25"])
  sell(tab, ["Soda", "Soda"], ["Card"])
  sell(tab, ["Donut"], ["$1 bill", "Rest on card"])
  ring_up(tab, ["Apple", "Cookie"])
  tab.click("Void one Apple")
  tab.click("Journal")
  expect column(tab, 3) == ["Apple (void), Cookie", "Donut", "2 × Soda", "Coffee"]
  expect column(tab, 4) == ["Unpaid", "Cash and card", "Card", "Cash"]
  expect column(tab, 5) == ["$0.85", "$1.35", "$2.80", "$1.75"]
  expect tab.texts(css(".stats dd")) == ["$5.90", "$3.15", "$0.25", "1"]
}

test "a refund goes back as it came, and its lines are voided on the report" {
  tab = open_till([("quarters", 4)])
  sell(tab, ["Hot dog"], ["$2 bill", "Rest on card"])
  start_refund(tab)
  expect tab.texts(css("dialog p")) == ["Give back $2.00 in cash.", "Put $1.25 back on their card."]
  tab.click("Refund it")
  expect lines(tab) == ["VOID 1 × Hot dog $3.25"] and not tab.is_visible("Refund")
  expect figures(tab)
    == ["Total $0.00", "Taken $2.00", "Card $1.25", "Given back $2.00", "Card −$1.25"]
  close_till(tab, [("quarters", 4)])
  expect figures(tab)[..4]
    == ["Total sales $0.00", "By cash $0.00", "By card $0.00", "Hot dog $3.25"]
  expect tab.texts(css(".verdict")) == ["Balanced"]
}

test "a refund asks for a coin if the drawer can't make it otherwise" {
  tab = open_till([("quarters", 1)])
  sell(tab, ["Coffee"], ["$2 bill"])
  start_refund(tab)
  expect tab.texts(css("dialog p")) == ["First ask for 1 quarter.", "Give back $2.00 in cash."]
  tab.click("Refund it")
  expect readout(tab) == "In the drawer $0.25"
}

test "an empty drawer can't give a refund" {
  tab = open_till([])
  sell(tab, ["Water"], ["$1 bill"])
  tab.click("Drawer")
  tab.click("Take out")
  count(tab, [("$1 bills", 1)])
  tab.click("Record it")
  start_refund(tab)
  expect tab.has_text(css("dialog p"), "can't make $1.00") and tab.is_disabled("Refund it")
}

test "a receipt and a refund show the very pieces" {
  tab = open_till([("$1 bills", 5), ("quarters", 5)])
  sell(tab, ["Coffee"], ["$5 bill"])
  tab.click("Journal")
  tab.click("Show sale 1")
  expect pile(tab) == [(:five, 1), (:one, 3), (:quarter, 1)]
  tab.click("Refund")
  expect pile(tab, within: "dialog") == [(:one, 1), (:quarter, 3)]
}

// 9:15 AM on January 8, 2027.
const first_sale_ms = 1_799_399_700_000

fn sell_through_the_day(tab: BrowserTab) {
  for (pause, name) in [(0m, "Water"), (33m, "Apple"), (52m, "Cookie"), (145m, "Soda")] {
    wait(pause)
    sell(tab, [name], ["Card"])
  }

  tab.click("Journal")
}

// The numbers of the sales that a search finds.
fn found_by(tab: BrowserTab, search: Str) -> List<Text> {
  tab.type("Search", search)
  wait(1s)
  tab.texts(css(".row-link"))
}

test "search finds a time that's shown, and not a date that isn't"
    with Clock = FakeClock { ms: first_sale_ms } {
  tab = open_till([])
  sell_through_the_day(tab)
  for search in ["9:48", "9:48 AM", "2", "apple"] { expect found_by(tab, search) == ["2"] }
  for search in ["2027", "Jan"] { expect found_by(tab, search) == [] }

  // As text, 10:40 and 1:05 would come first.
  expect found_by(tab, "") == ["4", "3", "2", "1"]
  tab.click("Time")
  expect column(tab, 1) == ["1", "2", "3", "4"]
}

const date_words: List<Text> = ["2027", "27", "jan", "january", "fri", "1/8", "01-08", "8.1", "utc"]

test "a search finds just the rows whose number, time, items or status show its words"
    with Clock = FakeClock { ms: first_sale_ms } {
  set_time_limit(120s)
  (language, zone) = each(("en-US", "UTC"), ("de", "Asia/Kolkata"))
  tab = open_blank_tab()
  tab.set_language(language)
  tab.set_time_zone(zone)
  tab.visit("/")
  press_main(tab)
  sell(tab, ["Water"], ["$1 bill"])
  ring_up(tab, ["Soda", "Soda", "Donut"])
  click_each(tab, ["Void sale", "Void it"])
  sell_through_the_day(tab)

  // It tries each cell, the totals too, and then each word.
  columns = List.filled_by(5, at => column(tab, at + 1))
  cells = columns.flat_map(texts => texts)
  for search in Set.of(cells + cells.flat_map(words_of) + date_words) {
    var showing = List<Text>()
    for row, number in columns[0] {
      shown = columns[..4].map(texts => texts[row].lower_ascii()).join(" ")
      if words_of(search).all(word => shown.contains(word)) { showing.push(number) }
    }

    expect found_by(tab, search) == showing
  }
}

fn words_of(text: Str) -> List<Text> { text.lower_ascii().split(' ').list().map(word => "{word}") }
