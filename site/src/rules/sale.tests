import ../support/samples { noon }

fn tea_and_two_buns() -> Sale {
  var sale = Sale(noon)
  sale.add("Bun", 150)
  sale.add("Tea", 125)
  sale.add("Bun", 150)
  sale
}

fn five_with_change(quarters: u32) -> Payment {
  Payment { at: noon, taken: Cash.of([(:five, 1)]), given: Cash.of([(:quarter, quarters)]) }
}

test "a voided line stays on the sale, and isn't charged for" {
  var sale = tea_and_two_buns()
  expect sale.total() == 425
  sale.void_line(2, noon)
  expect sale.total() == 275
  expect grouped(sale.lines).map(group => "{group.quantity} {group.name} {group.is_voided}")
    == ["1 Bun false", "1 Tea false", "1 Bun true"]
}

test "lines are grouped only if their prices match too" {
  var sale = tea_and_two_buns()
  sale.add("Bun", 100)
  expect grouped(sale.lines).map(group => (group.cents(), Int(group.last)))
    == [(300, 2), (125, 1), (100, 3)]
}

test "canceling a sale leaves an earlier void as it was" {
  var sale = tea_and_two_buns()
  sale.void_line(1, noon)
  sale.cancel(Void { at: noon + 1m, reason: :canceled })
  expect sale.lines.filter_map(line => line.void?.reason) == [:canceled, :removed, :canceled]
}

test "a payment has to come to the total exactly" {
  expect five_with_change(3).settles(425)
  expect not five_with_change(each(2, 4)).settles(425)
  expect Payment { ..five_with_change(0), donated: 75 }.settles(425)
  expect not Payment { ..five_with_change(4), donated: -25 }.settles(425)
}

test "a card can't be used to draw cash" {
  cash_back = Payment { at: noon, taken: Cash.empty(), given: Cash.of([(:one, 1)]), card: 525 }
  expect cash_back.amount() == 425 and not cash_back.settles(425)
}

test "a sale is refunded once, in the way that it was paid" {
  var sale = tea_and_two_buns()
  paid = five_with_change(3)
  refund = Payment { at: noon, taken: paid.given, given: paid.taken }
  expect not sale.refund(refund)
  sale.pay(paid, 0)
  expect not sale.refund(Payment { at: noon, taken: Cash.empty(), given: Cash.empty(), card: -425 })
  expect sale.refund(refund)
  expect not sale.refund(refund)
  expect sale.total() == 0 and sale.lines.size == 3
}
