// A volunteer keeps a real drawer beside the till, and moves just the pieces that the screen says.
// No claim covers what the screens draw, or what their buttons pass to the rules.
import test_tabs { BrowserTab, css }
import ./rules/cash { Piece }
import ./support/readings { figures, pile }
import ./support/steps { close_till, flip_odd_money, offer, open_till }

with test_tabs

table Item | label: Str | cents: Int {
  lollipop | "Lollipop" | 29
  cookie   | "Cookie"   | 85
  hot_dog  | "Hot dog"  | 325
}

type Handed = List<Piece> where it.size <= 3
type Customer { item: Item, handed: Handed, is_refunded: Bool }
type Customers = List<Customer> where it.size <= 4

fn entries(real: [Int]) -> List<(Str, Int)> {
  Piece.all.map(piece => (piece.plural, real[Int(piece)])).filter(((_, count)) => count > 0)
}

fn count_out(tab: BrowserTab, within: Str, edit real: List<Int>) {
  for (piece, count) in pile(tab, within: within) {
    real[Int(piece)] -= count
    expect real[Int(piece)] >= 0
  }
}

test "a volunteer who does as they're told ends the day balanced, piece for piece" (
  float: List<Piece>,
  customers: Customers,
  keeps_odd_money: Bool,
) {
  set_time_limit(120s)
  var real = Piece.all.map(piece => float.count(other => other == piece))
  var sold = 0
  tab = open_till(entries(real))
  if keeps_odd_money { flip_odd_money(tab) }
  for customer in customers {
    offer(tab, [customer.item.label], ["Card"])
    for piece in customer.handed {
      tab.click(piece.singular)
      real[Int(piece)] += 1
    }

    if tab.is_disabled("Complete sale") { tab.click("“Keep the change”") }
    count_out(tab, ".due", edit real)
    tab.click("Complete sale")
    sold += customer.item.cents
  }

  tab.click("Journal")
  for id, customer in customers {
    if not customer.is_refunded { continue }
    tab.click("Show sale {id + 1}")
    tab.click("Refund")

    // These customers have no coins to spare.
    if tab.is_disabled("Refund it") or tab.has_text(css("dialog"), "First ask") {
      tab.click("Cancel")
      continue
    }

    count_out(tab, "dialog", edit real)
    tab.click("Refund it")
    sold -= customer.item.cents
  }

  close_till(tab, entries(real))
  expect tab.texts(css(".verdict")) == ["Balanced"] and tab.count(css(".mismatch")) == 0
  expect figures(tab).has("Total sales ${sold / 100}.{(sold % 100).zero_pad(2)}")
}
