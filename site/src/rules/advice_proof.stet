// Why a suggestion never asks for a kind of piece that's in its own change: one fewer of that kind
// on each side would help too, and smaller handfuls are tried first.
part of advice

// The build tests this as it makes the list.
type Handfuls = List<Cash> where is_by_size(it) and skips_none(it)

fn is_by_size(piles: [Cash]) -> Bool {
  every later in 0..piles.size {
    every earlier in 0..later { piles[earlier].size() <= piles[later].size() }
  }
}

fn skips_none(piles: [Cash]) -> Bool {
  claim if result {
    every at in 0..piles.size {
      every piece: Piece { follows_smaller(piles, at, piece) }
    }
  }

  every at in 0..piles.size {
    every kind in 0..kinds { follows_smaller(piles, at, Piece.all[kind]) }
  }
}

// Without this piece, the pile at `at` is empty, or has the size and worth of an earlier one.
fn follows_smaller(piles: [Cash], at: Size, piece: Piece) -> Bool {
  require at < piles.size

  piles[at].count(piece) == 0
    or (piles[at].cents() == piece.cents and piles[at].size() == 1)
    or any earlier in 0..at { is_one_fewer(piles[earlier], piles[at], piece) }
}

fn is_one_fewer(smaller: Cash, cash: Cash, piece: Piece) -> Bool {
  smaller.cents() == cash.cents() - piece.cents and smaller.size() == cash.size() - 1
}

fn one_fewer(cash: Cash, piece: Piece) -> Cash {
  require cash.count(piece) > 0
  claim is_one_fewer(result, cash, piece) and cash.holds(result)

  var rest = copy cash
  rest.remove(piece)
  rest
}

spec fn share_no_kind(extra: Cash, change: Cash) -> Bool {
  every piece: Piece { extra.count(piece) == 0 or change.count(piece) == 0 }
}

spec fn is_of_no_use(source: Cash, owed: Int, plain: Cash?, preferred: Cash?, extra: Cash) -> Bool {
  can_pay(preferred, extra, owed)
    or every change: Cash { not helps(source, owed, plain, extra, change) }
}

// Of the handfuls before `at`, none with fewer pieces than `size` is of use.
spec fn no_fewer_help(
  source: Cash,
  owed: Int,
  plain: Cash?,
  preferred: Cash?,
  at: Int,
  size: Int,
) -> Bool {
  every tried, extra in handfuls {
    if tried < at and extra.size() < size { is_of_no_use(source, owed, plain, preferred, extra) }
  }
}

proof fn is_not_on_both_sides(
  source: Cash,
  owed: Int,
  plain: Cash?,
  preferred: Cash?,
  at: Size,
  change: Cash,
  piece: Piece,
) {
  require at < handfuls.size and helps(source, owed, plain, handfuls[at], change)
  require not can_pay(preferred, handfuls[at], owed)
  require no_fewer_help(source, owed, plain, preferred, at, handfuls[at].size())
  claim handfuls[at].count(piece) == 0 or change.count(piece) == 0

  if handfuls[at].count(piece) > 0 and change.count(piece) > 0 {
    less = one_fewer(change, piece)
    prove follows_smaller(handfuls, at, piece)
    prove source.holds(less)
    prove every earlier in 0..at {
      if is_one_fewer(handfuls[earlier], handfuls[at], piece) {
        helps(source, owed, plain, handfuls[earlier], less)
      }
    }
  }
}
