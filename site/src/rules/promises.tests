import ../support/samples { noon, pile_of }

// The proofs would hold if no call ever got to the end, so each promise is run here to its end.
test "a payment, its advice and its refund are all carried out" {
  odd_money = each(OddMoney.given, OddMoney.kept)
  var shift = Shift(noon, "", Cash.of([(:one, 4), (:quarter, 4)]))
  shift.ring_up("Tea", 125, noon)
  tender = Tender { handed: Cash.of([(:five, 1)]) }
  change = Cash.of([(:one, 3), (:quarter, 3)])

  expect tender.outcome(125, shift.drawer, odd_money) == :ready(change)
  expect shown_change_is_given(shift, 0, tender, odd_money, noon)
  expect advise(shift.drawer, tender.handed, 375, odd_money)?.extra == Cash.of([(:quarter, 1)])
  expect advised_change_is_made(tender, 125, shift.drawer, odd_money)
  for piece in Piece.all {
    expect own_money_is_not_change(shift.drawer, tender.handed, 375, odd_money, piece)
  }

  paid = tender.payment(125, change, noon)
  expect undoing_puts_all_back(shift, 0, paid, noon)
  shift.pay(0, paid)
  expect plan_refund(paid, shift.drawer, odd_money)?.given == Cash.of([(:one, 1), (:quarter, 1)])
  expect shown_refund_is_given(shift, 0, odd_money, noon + 1h)

  recount = Recount { at: noon, held: shift.drawer, counted: shift.drawer, successor: "" }
  expect recount_covers_every_payment(shift, recount, 0, noon)
}

test "a late customer's payment goes through, and is noticed" {
  dollar = pile_of([:one])
  var books = Books()
  books.replace_count(dollar)
  books.open("", noon)
  books.change_shift((edit shift) => shift.ring_up("Water", 100, noon))
  payment = Payment { at: noon, taken: dollar, given: Cash.empty() }
  expect late_customer_is_noticed(books, 0, payment)

  books.change_shift((edit shift) => shift.pay(0, payment))
  expect books.stage is :open(shift) and shift.drawer == pile_of([:one, :one])
}

type Few = List<Piece> where it.size <= 4

// The proof gives the amount, and at most that many pieces. Here they're the very pieces.
test "a customer who follows the advice is shown just the change that it named" (
  float: List<Piece>,
  pocket: Few,
  price: u16,
  is_part_on_card: Bool,
  odd_money: OddMoney,
) {
  drawer = pile_of(float)
  handed = pile_of(pocket)
  if handed.is_empty() { return }
  tender = Tender { handed, card: if is_part_on_card { :fixed(1) } else { :rest } }
  total = Int(price) % handed.cents() + 1
  owed = owed_for_advice(tender, total, drawer, odd_money) else return
  told = advise(drawer, handed, owed, odd_money) else return

  expect told.paying.plus(told.handed_back) == handed.plus(told.extra)
  expect Tender { ..tender, handed: told.paying }.outcome(total, drawer, odd_money)
    == :ready(told.change)
}
