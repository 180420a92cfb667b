// The payment that's being taken. Nothing reaches the drawer or the record until it's completed.
import ../rules/advice { Advice }
import ../rules/cash { Cash, Piece }
import ../rules/sale { Sale }
import ../rules/tender { Card, Tender }
import ./till

// The sale as it was when payment began.
var begun_for: Sale? = none

pub var tender = Tender {}

live on_counter: Sale? = if till.stage is :open(shift) and shift.current is some(id) {
  shift.sales[id]
} else {
  none
}

// If another tab changes the sale or takes it off the counter, the payment starts over.
task cancel_if_interrupted {
  run while @begun_for is not none and @begun_for != @on_counter

  cancel()
}

pub fn is_paying(sale: Sale) -> Bool { @begun_for == sale }

pub fn begin(sale: Sale) {
  @begun_for = sale
  @tender = Tender {}
}

pub fn cancel() { @begun_for = none }

pub fn hand_over(cash: Cash) { offer(@tender.handed.plus(cash), @tender.card) }

pub fn hand_back(piece: Piece) {
  var handed = copy @tender.handed
  handed.remove(piece)
  offer(handed, @tender.card)
}

pub fn follow(advice: Advice) { offer(advice.paying, @tender.card) }

pub fn set_card(card: Card) { offer(@tender.handed, card) }

// A gift was agreed for one amount of change, so it doesn't carry over to another.
fn offer(take handed: Cash, take card: Card) { @tender = Tender { handed, card } }

pub fn set_gift(cents: Int) { @tender.gift = u32(cents) }

pub fn complete(id: Size, sale: Sale, change: Cash) {
  if till.pay(id, sale, @tender.payment(sale.total(), change, Clock.now())) { @begun_for = none }
}
