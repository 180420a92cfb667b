import test_tabs { BrowserTab, css, open_tab, wait }
import ../support/readings { figures, holdings, lines, pile, saved_till }
import ../support/steps {
  click_each, close_till, offer, open_next_day, open_sample_till, open_till, recount, ring_up, sell,
}

with test_tabs

fn show_sale(tab: BrowserTab, number: Int) {
  tab.click("Journal")
  tab.click("Show sale {number}")
}

// Returns what the dialog says.
fn ask_to_undo(tab: BrowserTab, number: Int) -> List<Text> {
  show_sale(tab, number)
  tab.click("Undo payment")
  tab.texts(css("dialog p"))
}

fn undo_sale(tab: BrowserTab, number: Int) {
  _ = ask_to_undo(tab, number)
  tab.click("Undo it")
}

test "the last sale's payment is undone piece for piece, and counts in no total" {
  tab = open_sample_till()
  sample = holdings(tab)
  sell(tab, ["Hot dog"], ["$10 bill"])
  paid = saved_till(tab)
  tab.click("Undo payment")
  expect tab.texts(css("dialog p"))
    == ["Leaving the drawer: 1 × $10.", "Coming back: 1 × $5, 1 × $1, and 3 quarters."]
  expect pile(tab, within: "dialog") == [(:ten, 1), (:five, 1), (:one, 1), (:quarter, 3)]
  tab.click("Cancel")
  expect saved_till(tab) == paid

  wait(5m)
  click_each(tab, ["Undo payment", "Undo it"])
  expect holdings(tab) == sample
    and tab.is_visible("Sale 1")
    and lines(tab) == ["1 × Hot dog $3.25"]
  tab.reload()
  sell(tab, [], ["$5 bill"])
  close_till(tab, [])
  expect figures(tab)[..9] == [
    "1 × Hot dog $3.25", "Total sales $3.25", "By cash $3.25", "By card $0.00", "Sale 1 $3.25",
    "Opening count $90.00", "+ Taken $5.00", "− Given back $1.75", "Expected $93.25",
  ]
  expect tab.is_visible("Nothing was voided.") and tab.is_visible("Undone payments")
  expect tab.texts(css(".undone")) == ["Sale 1 $3.25 Undone at 9:05 AM"]
}

test "the journal undoes a card payment and a donation, and parks what was on the counter" {
  tab = open_sample_till()
  sell(tab, ["Coffee"], ["Card"])
  sell(tab, ["Apple"], ["$1 bill", "“Keep the change”"])
  if each(true, false) { ring_up(tab, ["Water"]) } else { offer(tab, ["Water"], ["$5 bill"]) }
  expect ask_to_undo(tab, 1) == ["Cancel $1.75 on the card."]
  tab.click("Undo it")
  expect lines(tab) == ["1 × Coffee $1.75"] and tab.texts(css(".slip")) == ["Sale 3 $1.00 Water"]
  tab.click("Pay $1.75")
  expect figures(tab) == ["Total $1.75", "Still to pay $1.75"]

  undo_sale(tab, 2)
  tab.click("Journal")
  expect tab.texts(css(".stats dd")) == ["$0.00", "$0.00", "$0.00", "0"]
  close_till(tab, [])
  expect figures(tab)[..13] == [
    "Total sales $0.00", "By cash $0.00", "By card $0.00",
    "Coffee $1.75", "Apple $0.70", "Water $1.00", "Total voided $3.45",
    "Sale 1 $1.75", "Sale 2 $0.70",
    "Opening count $90.00", "+ Taken $0.00", "− Given back $0.00", "Expected $90.00",
  ]
}

test "a payment can't be undone while its bill is out as someone's change" {
  tab = open_till([("$1 bills", 5)])
  sell(tab, ["Water"], ["$5 bill"])
  sell(tab, ["Water", "Water", "Water", "Water"], ["$10 bill"])
  expect holdings(tab) == [(:ten, 1)]
  expect ask_to_undo(tab, 1) == ["The drawer has too few $5 bills."] and tab.is_disabled("Undo it")
  tab.click("Cancel")
  for number in [2, 1] { undo_sale(tab, number) }
  expect holdings(tab) == [(:one, 5)]
}

test "a payment from before a recount can only be refunded, even if the clock was set back" {
  tab = open_sample_till()
  sell(tab, ["Water"], ["$1 bill"])
  tab.store(:unsent, "till", saved_till(tab).replace("T09:", each("T09:", "T10:")))
  recount(tab, [])
  tab.reload()
  expect ask_to_undo(tab, 1)
    == ["The drawer has been recounted since this payment, and that already covers the mistake."]
  expect tab.is_disabled("Undo it")
  click_each(tab, ["Cancel", "Refund", "Refund it"])
  expect lines(tab) == ["VOID 1 × Water $1.00"] and not tab.is_visible("Undo payment")

  tab.click("Sell")
  sell(tab, ["Water"], ["$1 bill"])
  click_each(tab, ["Undo payment", "Undo it"])
  expect tab.is_visible("Sale 2") and tab.is_visible("Pay $1.00")
}

test "each undone payment stays on the receipt as it was made, and is reported with its total" {
  tab = open_sample_till()
  sell(tab, ["Water"], ["$5 bill"])
  wait(1m)
  undo_sale(tab, 1)
  sell(tab, ["Apple"], ["$1 bill", "Rest on card"])
  wait(1m)
  undo_sale(tab, 1)
  tab.click("Void one Water")
  sell(tab, [], ["Card"])
  show_sale(tab, 1)
  expect tab.texts(css(".paper h3, .paper .problem")) == [
    "Paid at 9:00 AM", "Undone at 9:01 AM", "Paid at 9:01 AM", "Undone at 9:02 AM",
    "Paid at 9:02 AM",
  ]
  expect figures(tab)
    == ["Total $0.70", "Taken $5.00", "Given back $4.00", "Taken $1.00", "Card $0.70", "Card $0.70"]
  expect pile(tab) == [(:five, 1), (:one, 4), (:one, 1)]
  close_till(tab, [])
  expect tab.texts(css(".undone"))
    == ["Sale 1 $1.00 Undone at 9:01 AM", "Sale 1 $1.70 Undone at 9:02 AM"]
}

test "it's refused if another tab changes the sale, even to pay for it again in the same way" {
  tab = open_till([])
  sell(tab, ["Water"], ["$1 bill"])
  tab.click("Undo payment")
  other = open_tab("/")
  undo_sale(other, 1)
  if each(true, false) { sell(other, [], ["$1 bill"]) }
  expect tab.texts(css("dialog p")) == ["That sale has changed. Please look at it again."]
  expect tab.is_disabled("Undo it")

  close_till(other, [])
  open_next_day(other)
  expect not tab.is_visible("Undo it")
}

test "a refund's question doesn't come back for the payment that replaces an undone one" {
  tab = open_till([])
  sell(tab, ["Water"], ["$1 bill"])
  show_sale(tab, 1)
  tab.click("Refund")
  expect tab.is_visible("Refund it")
  other = open_tab("/")
  undo_sale(other, 1)
  sell(other, [], ["Card"])
  expect not tab.is_visible("Refund it")
}
