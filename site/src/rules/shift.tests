import json
import ../support/samples { noon }

fn shift_with_tea() -> Shift {
  var shift = Shift(noon, "Ana", Cash.of([(:one, 3), (:quarter, 3)]))
  shift.ring_up("Tea", 125, noon)
  shift
}

fn five_for_tea() -> Payment {
  Payment { at: noon, taken: Cash.of([(:five, 1)]), given: Cash.of([(:one, 3), (:quarter, 3)]) }
}

test "a payment moves the very pieces, and can't be made twice" {
  var shift = shift_with_tea()
  shift.pay(0, five_for_tea())
  expect shift.drawer == Cash.of([(:five, 1)]) and shift.current is none
  expect shift.pay(0, five_for_tea()) fails Refusal.sale_changed
}

test "change that the drawer lacks is refused, even if it has enough money" {
  var shift = shift_with_tea()
  given = Cash.of([(:one, 3), (:dime, 7), (:nickel, 1)])
  expect shift.pay(0, Payment { ..five_for_tea(), given }) fails Refusal.not_in_drawer
}

test "a payment is refused if the sale has grown since it was worked out" {
  var shift = shift_with_tea()
  shift.ring_up("Bun", 150, noon)
  expect shift.pay(0, five_for_tea()) fails Refusal.wrong_amount
}

test "resuming a sale parks the one on the counter" {
  var shift = shift_with_tea()
  shift.park(0, "Red cap")
  shift.ring_up("Bun", 150, noon)
  expect shift.parked() == [0] and shift.current == 1
  shift.resume(0)
  expect shift.parked() == [1] and shift.current == 0
}

test "a line can't be voided twice, or once it's paid for" {
  var shift = shift_with_tea()
  shift.ring_up("Bun", 150, noon)
  shift.void_line(0, 1, noon)
  expect shift.void_line(0, 1, noon) fails Refusal.sale_changed
  shift.pay(0, five_for_tea())
  expect shift.void_line(0, 0, noon) fails Refusal.sale_changed
}

test "a refund waits until the drawer holds it" {
  var shift = shift_with_tea()
  shift.pay(0, five_for_tea())
  refund = Payment { at: noon, taken: Cash.empty(), given: Cash.of([(:quarter, 5)]) }
  expect shift.refund(0, refund) fails Refusal.not_in_drawer
  shift.move_cash(Move {
    at: noon,
    taken: Cash.of([(:quarter, 20)]),
    given: Cash.of([(:five, 1)]),
    note: "",
  })

  shift.refund(0, refund)
  expect shift.drawer == Cash.of([(:quarter, 15)])
}

test "a saved shift reads back, unless its drawer doesn't add up" {
  var shift = shift_with_tea()
  shift.pay(0, five_for_tea())
  saved = json.encode(shift)
  expect json.try_decode<Shift>(saved) == shift
  expect json.try_decode<Shift>(saved.replace(`"drawer":{"counts":[0`, `"drawer":{"counts":[1`))
    is none
}

test "a sale that's been paid for or voided can't be voided, parked or resumed" {
  var shift = shift_with_tea()
  void = Void { at: noon, reason: :canceled }
  if each(true, false) { shift.pay(0, five_for_tea()) } else { shift.void_sale(0, void) }
  expect shift.void_sale(0, void) fails Refusal.sale_changed
  expect shift.park(0, "") fails Refusal.sale_changed
  expect shift.resume(0) fails Refusal.sale_changed
}

fn recount_of(shift: Shift, counts: [(Piece, u32)]) -> Recount {
  Recount { at: noon, held: shift.drawer, counted: Cash.of(counts), successor: "" }
}

test "after a recount, change has to come from what was counted, and as much is expected" {
  var shift = shift_with_tea()
  shift.recount(recount_of(shift, [(:one, 3)]))
  expect shift.drawer == Cash.of([(:one, 3)]) and shift.expected_cents() == 375
  expect shift.pay(0, five_for_tea()) fails Refusal.not_in_drawer
}

test "a recount is refused if the drawer has changed since it began" {
  var shift = shift_with_tea()
  begun = recount_of(shift, [(:one, 3)])
  shift.pay(0, five_for_tea())
  expect shift.recount(begun) fails Refusal.drawer_changed
}

test "a saved shift doesn't add up without its recount" {
  var shift = shift_with_tea()
  shift.recount(recount_of(shift, [(:one, 3)]))
  saved = json.encode(shift)
  expect json.try_decode<Shift>(saved) == shift
  expect json.try_decode<Shift>(saved.replace(`"recounts"`, `"unknown"`)) is none
}

test "a sale can be paid and undone again and again, and voiding it keeps each payment" {
  var shift = shift_with_tea()
  by_card = Payment { at: noon, taken: Cash.empty(), given: Cash.empty(), card: 275 }
  shift.pay(0, five_for_tea())
  shift.undo_payment(0, noon + 1m)
  expect shift.drawer == shift.opening and shift.current == 0 and shift.latest_payment() is none
  expect shift.undo_payment(0, noon) fails Refusal.sale_changed
  shift.ring_up("Bun", 150, noon)
  shift.pay(0, by_card)
  shift.undo_payment(0, noon + 2m)
  shift.void_sale(0, Void { at: noon, reason: :abandoned })
  expect shift.sales[0].undone == [
    Undone { payment: five_for_tea(), at: noon + 1m },
    Undone { payment: by_card, at: noon + 2m },
  ]
}

test "a payment can be undone when some of its own pieces were its change" {
  var shift = Shift(noon, "", Cash.empty())
  shift.ring_up("Water", 100, noon)
  shift.pay(0, Payment { at: noon, taken: Cash.of([(:one, 2)]), given: Cash.of([(:one, 1)]) })
  shift.undo_payment(0, noon)
  expect shift.drawer.is_empty()
}

test "a recount covers just the payments recorded before it, whatever the clock says" {
  var shift = shift_with_tea()
  at = each(noon - 1h, noon, noon + 1h)
  shift.recount(Recount { ..recount_of(shift, [(:one, 3), (:quarter, 3)]), at })
  shift.pay(0, five_for_tea())
  expect shift.payment_to_undo(0) == five_for_tea()
  shift.recount(Recount { ..recount_of(shift, [(:five, 1)]), at })
  expect shift.undo_payment(0, noon) fails Refusal.recounted
}
