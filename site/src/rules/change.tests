import ../support/samples { pile_of }

test "30¢ is three dimes when a quarter would be a dead end" {
  expect make_change(Cash.of([(:quarter, 4), (:dime, 3)]), 30) == Cash.of([(:dime, 3)])
}

test "$60 is three twenties, and not a fifty and ten ones" {
  drawer = Cash.of([(:fifty, 1), (:twenty, 3), (:one, 10)])
  expect make_change(drawer, 6000) == Cash.of([(:twenty, 3)])
}

test "a $1 bill is given before a dollar coin" {
  expect make_change(Cash.of([(:one, 1), (:dollar_coin, 1)]), 100) == Cash.of([(:one, 1)])
}

test "there's no change for an amount that the pieces can't add up to" {
  drawer = Cash.of([(:five, 9), (:quarter, 1)])
  expect make_change(drawer, each(-25, 5, 50, 4550)) is none
  expect make_change(drawer, 0) == Cash.empty()
}

test "a huge drawer with no pennies gives up quickly" {
  var drawer = Cash.of(Piece.all.map(piece => (piece, u32(9999))))
  drawer.set(:penny, 0)
  expect make_change(drawer, 9_999_999) is none
}

test "odd money that's kept is passed over, though it would take fewer pieces" {
  drawer = Cash.of([(:half_dollar, 1), (:quarter, 1), (:dime, 6)])
  expect choose_change(drawer, 60, :given) == Cash.of([(:half_dollar, 1), (:dime, 1)])
  expect choose_change(drawer, 60, :kept) == Cash.of([(:dime, 6)])
}

test "it's still given when the other kinds can't make the amount" {
  drawer = Cash.of([(:half_dollar, 1), (:quarter, 1), (:dime, 5)])
  expect choose_change(drawer, 60, :kept) == Cash.of([(:half_dollar, 1), (:dime, 1)])
  expect choose_change(drawer, 61, :kept) is none
}

// The table below can double in size with each piece.
type SmallDrawer = List<Piece> where it.size <= 16

// The textbook table, with one pass for each bill or coin: the fewest pieces for every amount.
fn fewest_by_amount(pieces: [Piece]) -> Map<Int, Int> {
  var best = Map<Int, Int>()
  best[0] = 0
  for piece in pieces {
    for amount, size in copy best {
      more = amount + piece.cents
      best[more] = min(size + 1, best.get(more) else pieces.size)
    }
  }

  best
}

test "change agrees with a table of every amount" (
  pieces: SmallDrawer,
  picks: List<Bool>,
  off: u8,
) {
  drawer = pile_of(pieces)
  best = fewest_by_amount(pieces)
  best_ordinary = fewest_by_amount(pieces.filter(piece => not piece.is_odd()))
  var payable = 0
  for i, piece in pieces {
    if picks.get(i) == true { payable += piece.cents }
  }

  for amount in [payable, payable + off, payable + 5 * Int(off)] {
    found = make_change(drawer, amount)
    expect found?.size() == best.get(amount)
    if found is some(change) { expect drawer.holds(change) and change.cents() == amount }
    expect choose_change(drawer, amount, :given) == found

    kept = choose_change(drawer, amount, :kept)
    if best_ordinary.get(amount) is some(size) {
      expect kept?.size() == size and kept?.is_ordinary() == true
    } else {
      expect kept == found
    }
  }
}
