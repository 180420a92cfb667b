test "30¢ is three dimes when a quarter would be a dead end" {
  expect make_change(Cash.of([(:quarter, 4), (:dime, 3)]), 30) == Cash.of([(:dime, 3)])
}

test "$60 is three twenties, and not a fifty and ten ones" {
  drawer = Cash.of([(:fifty, 1), (:twenty, 3), (:one, 10)])
  expect make_change(drawer, 6000) == Cash.of([(:twenty, 3)])
}

test "a $1 bill is given before a dollar coin" {
  expect make_change(Cash.of([(:one, 1), (:dollar_coin, 1)]), 100) == Cash.of([(:one, 1)])
}

test "there's no change for an amount that the pieces can't add up to" {
  drawer = Cash.of([(:five, 9), (:quarter, 1)])
  expect make_change(drawer, each(-25, 5, 50, 4550)) is none
  expect make_change(drawer, 0) == Cash.empty()
}

test "a huge drawer with no pennies gives up quickly" {
  var drawer = Cash.of(Piece.all.map(piece => (piece, u32(9999))))
  drawer.set(:penny, 0)
  expect make_change(drawer, 9_999_999) is none
}

// The table below can double in size with each piece.
type SmallDrawer = List<Piece> where it.size <= 16

// The textbook table, with one pass for each bill or coin: the fewest pieces for every amount.
fn fewest_by_amount(pieces: [Piece]) -> Map<Int, Int> {
  var best = Map<Int, Int>()
  best[0] = 0
  for piece in pieces {
    for amount, size in copy best {
      more = amount + piece.cents
      best[more] = min(size + 1, best.get(more) else pieces.size)
    }
  }

  best
}

test "change agrees with a table of every amount" (
  pieces: SmallDrawer,
  picks: List<Bool>,
  off: u8,
) {
  drawer = Cash.of(pieces.map(piece => (piece, u32(1))))
  best = fewest_by_amount(pieces)
  var payable = 0
  for i, piece in pieces {
    if picks.get(i) == true { payable += piece.cents }
  }

  for amount in [payable, payable + off, payable + 5 * Int(off)] {
    found = make_change(drawer, amount)
    expect found?.size() == best.get(amount)
    if found is some(change) { expect drawer.holds(change) and change.cents() == amount }
  }
}
