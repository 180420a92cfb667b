// Makes change from the pieces that a drawer really holds.
import ./cash { Cash, Piece, kinds, worth }

part change_proof

// Whether odd money is given out like any other, or kept for the bank.
pub type OddMoney = given | kept

// The pieces that the till gives for this amount.
pub fn choose_change(drawer: Cash, amount: Int, odd_money: OddMoney) -> Cash? {
  claim if result is some(change) { drawer.holds(change) and change.cents() == amount }
  claim if odd_money is :given { result == make_change(drawer, amount) }
  claim if amount == 0 { result is not none } by { prove drawer.holds(Cash.empty()) }

  // Keeping odd money never leaves a customer without change that the drawer could make.
  claim every other: Cash {
    if drawer.holds(other) and other.cents() == amount {
      result is some(change) and is_as_good(change, other, odd_money)
    }
  }

  if odd_money is :kept and make_change(drawer.ordinary(), amount) is some(change) { return change }
  make_change(drawer, amount)
}

// While odd money is kept, a way without it beats any way with it. Otherwise fewer pieces win.
pub spec fn is_as_good(change: Cash, other: Cash, odd_money: OddMoney) -> Bool {
  if odd_money is :kept and change.is_ordinary() != other.is_ordinary() {
    change.is_ordinary()
  } else {
    change.size() <= other.size()
  }
}

// Returns the way to pay this amount that takes the fewest pieces, or none if there's no way.
pub fn make_change(drawer: Cash, amount: Int) -> Cash? {
  // Change is exact, and the drawer holds it.
  claim if result is some(change) { drawer.holds(change) and change.cents() == amount }

  // If the drawer can pay the amount at all, change is found, and no other way takes fewer pieces.
  claim every other: Cash {
    if drawer.holds(other) and other.cents() == amount {
      result is some(change) and change.size() <= other.size()
    }
  }

  claim never panics except ["deep recursion"]
  claim terminates

  if amount < 0 { return none }
  Cash { counts: try fewest(drawer.counts, amount) }
}

// Taking as many of the largest piece as will fit can be a dead end: 30¢ can't start with a quarter
// if the rest are dimes. But with US money it's never right to hold back more than one, so each
// kind has only two counts to try, and the search is as quick for a full drawer as for a bare one.
fn fewest(held: [u32], amount: Int) -> List<u32>? {
  proved require held.size <= kinds and amount >= 0
  decreases (held.size, 1)
  claim if result is some(counts) { pays(counts, held, amount) }
  claim every other: List<u32> {
    if pays(other, held, amount) { is_as_short(result, other) }
  }

  if held.is_empty() {
    return if amount == 0 { some(List<u32>()) } else { none }
  }

  top = held.size - 1
  most = u32(min(Int(held[top]), amount / Piece.all[top].cents))
  prove every other: List<u32> {
    if pays(other, held, amount) {
      better = traded_up(other, held, amount)
      pays(better, held, amount)
        and most - 1 <= better[top] <= most
        and size_of(better) <= size_of(other)
    }
  }

  greedy = starting_with(most, held, amount)
  if most == 0 { return greedy }
  shorter(greedy, starting_with(most - 1, held, amount))
}

// The best way to pay that uses exactly `count` of the largest piece in `held`.
fn starting_with(count: u32, held: [u32], amount: Int) -> List<u32>? {
  proved require 1 <= held.size <= kinds and amount >= 0 and count <= most_that_fit(held, amount)
  decreases (held.size, 0)
  claim if result is some(counts) { pays(counts, held, amount) }
  claim every other: List<u32> {
    if pays(other, held, amount) and other[held.size - 1] == count { is_as_short(result, other) }
  }

  top = held.size - 1
  rest = amount - count * Piece.all[top].cents
  prove every other: List<u32> {
    if pays(other, held, amount) and other[top] == count {
      pays(other[..top], held[..top], rest) and size_of(other) == size_of(other[..top]) + count
    }
  }

  var counts = try fewest(held[..top], rest)
  counts.push(count)
  counts
}

// A tie goes to the first, so a $1 bill is given before a dollar coin.
fn shorter(take first: List<u32>?, take second: List<u32>?) -> List<u32>? {
  a = first else return second
  b = second else return a
  if b.sum(count => Int(count)) < a.sum(count => Int(count)) { b } else { a }
}
