// Makes change from the pieces that a drawer really holds.
import ./cash { Cash, Piece, kinds }

// Returns the way to pay this amount that takes the fewest pieces, or none if there's no way.
pub fn make_change(drawer: Cash, amount: Int) -> Cash? {
  if amount < 0 { return none }
  Cash { counts: try fewest(drawer.counts, amount) }
}

// Taking as many of the largest piece as will fit can be a dead end: 30¢ can't start with a quarter
// if the rest are dimes. But with US money it's never right to hold back more than one, so each
// kind has only two counts to try, and the search is as quick for a full drawer as for a bare one.
fn fewest(held: [u32], amount: Int) -> List<u32>? {
  require held.size <= kinds and amount >= 0

  if held.is_empty() {
    return if amount == 0 { some(List<u32>()) } else { none }
  }

  top = held.size - 1
  most = u32(min(Int(held[top]), amount / Piece.all[top].cents))
  greedy = starting_with(most, held, amount)
  if most == 0 { return greedy }
  shorter(greedy, starting_with(most - 1, held, amount))
}

// The best way to pay that uses exactly `count` of the largest piece in `held`.
fn starting_with(count: u32, held: [u32], amount: Int) -> List<u32>? {
  top = held.size - 1
  var counts = try fewest(held[..top], amount - count * Piece.all[top].cents)
  counts.push(count)
  counts
}

// A tie goes to the first, so a $1 bill is given before a dollar coin.
fn shorter(take first: List<u32>?, take second: List<u32>?) -> List<u32>? {
  a = first else return second
  b = second else return a
  if b.sum(count => Int(count)) < a.sum(count => Int(count)) { b } else { a }
}
