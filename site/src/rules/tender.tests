const quarters: Cash = Cash.of([(:quarter, 4)])
const five: Cash = Cash.of([(:five, 1)])

expect Tender { handed: five }.outcome(510, quarters, :given) == :still_owes(10)
expect Tender { handed: five }.outcome(450, quarters, :given) == :ready(Cash.of([(:quarter, 2)]))
expect Tender { handed: five }.outcome(440, quarters, :given) == :no_change(60)

expect Tender { handed: five, gift: 10 }.outcome(440, quarters, :given)
  == :ready(Cash.of([(:quarter, 2)]))

expect Tender { card: :fixed(441) }.outcome(440, quarters, :given) == :card_too_large

test "the card covers just what the cash doesn't" {
  tender = Tender { handed: five, card: :rest }
  expect tender.on_card(620) == 120 and tender.on_card(400) == 0
}

test "a customer's own money can be their change" {
  tender = Tender { handed: Cash.of([(:one, 2)]) }
  expect tender.outcome(100, Cash.empty(), :given) == :ready(Cash.of([(:one, 1)]))
}

test "their own odd money is passed over while it's kept" {
  tender = Tender { handed: Cash.of([(:half_dollar, 2)]) }
  expect tender.outcome(50, quarters, :given) == :ready(Cash.of([(:half_dollar, 1)]))
  expect tender.outcome(50, quarters, :kept) == :ready(Cash.of([(:quarter, 2)]))
}

test "a tender that's ready settles its sale" (cents: u16, card: Card, fives: u8, gift: u8) {
  total = Int(cents) + 1
  tender = Tender { handed: Cash.of([(:five, u32(fives))]), card, gift }
  if tender.outcome(total, Cash.of([(:penny, 500)]), :given) is :ready(change) {
    expect tender.payment(total, change, Moment.epoch()).settles(total)
  }
}
