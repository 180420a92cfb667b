// Days from opening to closing. No claim covers what the screens draw, or what their buttons pass
// to the rules.
import test_tabs { BrowserTab, css, open_tab }
import ./rules/cash { Piece }
import ./support/readings { advice, figures, pile, readout }
import ./support/steps { click_each, close_till, flip_odd_money, offer, open_till, ring_up }

with test_tabs

test "the day in README.md runs as it's shown" {
  tab = open_tab("/")
  click_each(tab, ["Try a sample drawer", "Open with $90.00"])
  ring_up(tab, ["Pizza slice", "Soda"])
  click_each(tab, ["Pay $4.15", "$10 bill"])
  expect figures(tab).last() == "Change $5.85"
  expect pile(tab) == [(:five, 1), (:quarter, 3), (:dime, 1)]
  expect advice(tab) == "Ask for 1 quarter. Their change would be $6.10, in 3 pieces."
  tab.click("Add it")
  expect pile(tab) == [(:five, 1), (:one, 1), (:dime, 1)]
  tab.click("Complete sale")
  expect readout(tab) == "In the drawer $94.15"

  close_till(tab, [
    ("$10 bills", 3), ("$5 bills", 5), ("$1 bills", 24), ("quarters", 41), ("dimes", 29),
    ("nickels", 30), ("pennies", 50),
  ])
  expect tab.texts(css(".verdict")) == ["Balanced"] and tab.is_visible("Print the report")
  expect figures(tab) == [
    "1 × Pizza slice $2.75", "1 × Soda $1.40", "Total sales $4.15", "By cash $4.15",
    "By card $0.00", "Opening count $90.00", "+ Taken $10.25", "− Given back $6.10",
    "Expected $94.15", "Counted $94.15", "Difference $0.00",
  ]
}

table Item | label: Str | cents: Int {
  lollipop | "Lollipop" | 29
  cookie   | "Cookie"   | 85
  hot_dog  | "Hot dog"  | 325
}

type Handed = List<Piece> where it.size <= 3
type Customer { item: Item, handed: Handed, is_refunded: Bool }
type Customers = List<Customer> where it.size <= 4

fn entries(real: [Int]) -> List<(Str, Int)> {
  Piece.all.map(piece => (piece.plural, real[Int(piece)])).filter(((_, count)) => count > 0)
}

fn count_out(tab: BrowserTab, within: Str, edit real: List<Int>) {
  for (piece, count) in pile(tab, within: within) {
    real[Int(piece)] -= count
    expect real[Int(piece)] >= 0
  }
}

// They keep a real drawer beside the till, and move just the pieces that the screen says.
test "a volunteer who does as they're told ends the day balanced, piece for piece" (
  float: List<Piece>,
  customers: Customers,
  keeps_odd_money: Bool,
) {
  set_time_limit(120s)
  var real = Piece.all.map(piece => float.count(other => other == piece))
  var sold = 0
  tab = open_till(entries(real))
  if keeps_odd_money { flip_odd_money(tab) }
  for customer in customers {
    offer(tab, [customer.item.label], ["Card"])
    for piece in customer.handed {
      tab.click(piece.singular)
      real[Int(piece)] += 1
    }

    if tab.is_disabled("Complete sale") { tab.click("“Keep the change”") }
    count_out(tab, ".due", edit real)
    tab.click("Complete sale")
    sold += customer.item.cents
  }

  tab.click("Journal")
  for id, customer in customers {
    if not customer.is_refunded { continue }
    tab.click("Show sale {id + 1}")
    tab.click("Refund")

    // These customers have no coins to spare.
    if tab.is_disabled("Refund it") or tab.has_text(css("dialog"), "First ask") {
      tab.click("Cancel")
      continue
    }

    count_out(tab, "dialog", edit real)
    tab.click("Refund it")
    sold -= customer.item.cents
  }

  close_till(tab, entries(real))
  expect tab.texts(css(".verdict")) == ["Balanced"] and tab.count(css(".mismatch")) == 0
  expect figures(tab).has("Total sales ${sold / 100}.{(sold % 100).zero_pad(2)}")
}
