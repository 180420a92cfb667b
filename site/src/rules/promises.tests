// The proofs would hold if no call ever got to the end, so here's one that does for each.
test "a payment, its suggestion and its refund are all carried out" {
  noon = Moment.epoch() + 12h
  var shift = Shift(noon, "", Cash.of([(:one, 4), (:quarter, 4)]))
  shift.ring_up("Tea", 125, noon)
  tender = Tender { handed: Cash.of([(:five, 1)]) }
  change = Cash.of([(:one, 3), (:quarter, 3)])

  expect tender.outcome(125, shift.drawer) == :ready(change)
  expect shown_change_is_given(shift, 0, tender, noon)
  expect suggest(shift.drawer.plus(tender.handed), 375)?.extra == Cash.of([(:quarter, 1)])
  expect suggested_change_is_made(tender, 125, shift.drawer)

  paid = tender.payment(125, change, noon)
  shift.pay(0, paid)
  expect plan_refund(paid, shift.drawer)?.given == Cash.of([(:one, 1), (:quarter, 1)])
  expect shown_refund_is_given(shift, 0, noon + 1h)
}
