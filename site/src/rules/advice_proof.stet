// The terms that advice.stet's claims use, and the three arguments that their proofs need.
// - A suggestion never asks for a kind of piece that's in its own change. One fewer of that kind on
//   each side would help too, and smaller handfuls are tried first (`is_not_on_both_sides`).
// - The last search skips no handful that would make change possible. If the search before it found
//   none, then none would let its money make the change either (`none_can_pay`).
// - Advice names odd money only if the change needs it. Any other way, joined to what's handed
//   back, would have spared the drawer's odd money in the suggestion too (`joined`, used in
//   `advise`).
part of advice

// The build tests this as it makes the list.
type Handfuls = List<Cash> where is_by_size(it) and skips_none(it)

fn is_by_size(piles: [Cash]) -> Bool {
  every later in 0..piles.size {
    every earlier in 0..later { piles[earlier].size() <= piles[later].size() }
  }
}

fn skips_none(piles: [Cash]) -> Bool {
  claim if result {
    every at in 0..piles.size {
      every piece: Piece { follows_smaller(piles, at, piece) }
    }
  }

  every at in 0..piles.size {
    every kind in 0..kinds { follows_smaller(piles, at, Piece.all[kind]) }
  }
}

// Without this piece, the pile at `at` is empty, or is an earlier one.
fn follows_smaller(piles: [Cash], at: Size, piece: Piece) -> Bool {
  require at < piles.size

  piles[at].count(piece) == 0
    or (piles[at].cents() == piece.cents and piles[at].size() == 1)
    or any earlier in 0..at { is_one_fewer(piles[earlier], piles[at], piece) }
}

fn is_one_fewer(smaller: Cash, cash: Cash, piece: Piece) -> Bool {
  smaller.cents() == cash.cents() - piece.cents
    and smaller.size() == cash.size() - 1
    and every kind in 0..kinds {
      Int(cash.counts[kind]) - smaller.counts[kind] == if kind == Int(piece) { 1 } else { 0 }
    }
}

fn one_fewer(cash: Cash, piece: Piece) -> Cash {
  require cash.count(piece) > 0
  claim is_one_fewer(result, cash, piece) and cash.holds(result)

  var rest = copy cash
  rest.remove(piece)
  rest
}

fn one_more(cash: Cash, piece: Piece) -> Cash {
  require cash.count(piece) < u32.max_value()
  claim is_one_fewer(cash, result, piece)

  var more = copy cash
  more.add(piece)
  more
}

spec fn share_no_kind(extra: Cash, change: Cash) -> Bool {
  every piece: Piece { extra.count(piece) == 0 or change.count(piece) == 0 }
}

// No way that `source` can pay what's owed takes fewer pieces than `usual`.
spec fn is_unbeaten(usual: Cash?, source: Cash, owed: Int) -> Bool {
  every other: Cash {
    if source.holds(other) and other.cents() == owed {
      usual is some(pieces) and pieces.size() <= other.size()
    }
  }
}

// It's the right change, and `source` holds it once `extra` has gone in.
spec fn is_paid_with(source: Cash, extra: Cash, owed: Int, change: Cash) -> Bool {
  change.cents() == owed + extra.cents() and every piece: Piece {
    change.count(piece) <= source.count(piece) + extra.count(piece)
  }
}

spec fn cannot_pay(source: Cash?, extra: Cash, owed: Int) -> Bool {
  cash = source else return true
  every change: Cash { not is_paid_with(cash, extra, owed, change) }
}

// The same, where the two piles together are known not to overflow a count.
spec fn falls_short(source: Cash?, extra: Cash, owed: Int) -> Bool {
  cash = source else return true
  cannot_pay(cash, extra, owed)
    and every piece: Piece { cash.count(piece) + extra.count(piece) <= u32.max_value() }
}

spec fn has_only_their_odd_money(change: Cash, handed: Cash) -> Bool {
  every piece: Piece {
    not piece.is_odd() or change.count(piece) <= handed.count(piece)
  }
}

// How many there are to give once `extra` has gone in, apart from the drawer's odd money.
spec fn to_hand(drawer: Cash, handed: Cash, extra: Cash, piece: Piece) -> Int {
  (if piece.is_odd() { 0 } else { drawer.count(piece) }) + handed.count(piece) + extra.count(piece)
}

spec fn does_without(drawer: Cash, handed: Cash, extra: Cash, owed: Int, change: Cash) -> Bool {
  change.cents() == owed + extra.cents()
    and every piece: Piece { change.count(piece) <= to_hand(drawer, handed, extra, piece) }
}

spec fn needs_odd_money(drawer: Cash, handed: Cash, extra: Cash, owed: Int) -> Bool {
  every piece: Piece { to_hand(drawer, handed, extra, piece) <= u32.max_value() }
    and every change: Cash { not does_without(drawer, handed, extra, owed, change) }
}

spec fn joined(a: Cash, b: Cash) -> Cash {
  require every kind in 0..kinds { a.counts[kind] + b.counts[kind] <= u32.max_value() }
  claim every piece: Piece { result.count(piece) == a.count(piece) + b.count(piece) }
  claim result.cents() == a.cents() + b.cents()

  Cash { counts: List.filled_by(kinds, kind => u32(a.counts[kind] + b.counts[kind])) }
}

// It has no odd money, and could be the change once this advice has been followed.
pub spec fn could_replace(other: Cash, drawer: Cash, told: Advice) -> Bool {
  other.is_ordinary() and other.cents() == told.change.cents() and every piece: Piece {
    other.count(piece) <= drawer.count(piece) + told.paying.count(piece)
  }
}

spec fn is_of_no_use(source: Cash, owed: Int, usual: Cash?, preferred: Cash?, extra: Cash) -> Bool {
  not cannot_pay(preferred, extra, owed)
    or every change: Cash { not helps(source, owed, usual, extra, change) }
}

// Of the handfuls before `at`, none with fewer pieces than `size` is of use.
spec fn no_fewer_help(
  source: Cash,
  owed: Int,
  usual: Cash?,
  preferred: Cash?,
  at: Int,
  size: Int,
) -> Bool {
  every tried, extra in handfuls {
    if tried < at and extra.size() < size { is_of_no_use(source, owed, usual, preferred, extra) }
  }
}

proof fn is_not_on_both_sides(
  source: Cash,
  owed: Int,
  usual: Cash?,
  preferred: Cash?,
  at: Size,
  change: Cash,
  piece: Piece,
) {
  require at < handfuls.size and helps(source, owed, usual, handfuls[at], change)
  require falls_short(preferred, handfuls[at], owed) and is_unbeaten(usual, source, owed)
  require no_fewer_help(source, owed, usual, preferred, at, handfuls[at].size())
  claim handfuls[at].count(piece) == 0 or change.count(piece) == 0

  if handfuls[at].count(piece) > 0 and change.count(piece) > 0 {
    less = one_fewer(change, piece)
    prove follows_smaller(handfuls, at, piece)
    prove source.holds(less)
    prove every earlier in 0..at {
      if is_one_fewer(handfuls[earlier], handfuls[at], piece) {
        helps(source, owed, usual, handfuls[earlier], less)
      }
    }

    if preferred is some(cash) {
      prove every earlier in 0..at {
        every other: Cash {
          if is_one_fewer(handfuls[earlier], handfuls[at], piece) {
            not is_paid_with(cash, handfuls[earlier], owed, other)
          }
        }
      } by {
        fewer_cannot_pay(cash, handfuls[earlier], handfuls[at], piece, owed, other)
      }
    }
  }
}

// If a smaller handful would do, its change with the missing piece would do for the larger one.
proof fn fewer_cannot_pay(
  source: Cash,
  smaller: Cash,
  extra: Cash,
  piece: Piece,
  owed: Int,
  change: Cash,
) {
  require is_one_fewer(smaller, extra, piece) and falls_short(source, extra, owed)
  claim not is_paid_with(source, smaller, owed, change)

  if is_paid_with(source, smaller, owed, change) {
    prove is_paid_with(source, extra, owed, one_more(change, piece))
  }
}

// If no handful makes change possible, none does by being part of its own change either: without
// that piece on each side, a smaller one would.
proof fn none_can_pay(source: Cash, owed: Int, at: Size, change: Cash) {
  require at < handfuls.size
    and is_unbeaten(none, source, owed)
    and nothing_helps(source, owed, none)
  decreases at
  claim not is_paid_with(source, handfuls[at], owed, change)

  if not is_paid_with(source, handfuls[at], owed, change) { return }
  prove not helps(source, owed, none, handfuls[at], change)
  prove every piece: Piece { change.count(piece) <= source.count(piece) } by {
    if change.count(piece) > source.count(piece) {
      less = one_fewer(change, piece)
      prove follows_smaller(handfuls, at, piece)
      prove every earlier in 0..at { not is_one_fewer(handfuls[earlier], handfuls[at], piece) } by {
        none_can_pay(source, owed, earlier, less)
      }

      prove source.holds(less)
    }
  }
}
