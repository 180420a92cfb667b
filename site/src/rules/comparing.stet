// Comparing a count with what the till holds. Once a recount has found a difference, that isn't the
// expected cash, which `day_cents_over` in closing.stet compares with.
import ./cash { Cash, Piece }

// It's positive when the drawer is over, and negative when it's short.
pub fn cents_over(held: Cash, counted: Cash) -> Int {
  claim held.cents() + result == counted.cents()

  // Nobody is told that they're short when every piece is there, or that all's well when one has
  // simply gone.
  claim if counted.holds(held) { result >= 0 }
  claim if held.holds(counted) and not counted.holds(held) { result < 0 }

  counted.cents() - held.cents()
}

// The kinds to count again. There may be some even when the totals agree.
pub fn kinds_that_differ(held: Cash, counted: Cash) -> List<Piece> {
  claim every piece: Piece {
    result.has(piece) == (held.count(piece) != counted.count(piece))
  }

  Piece.all.reversed().filter(piece => held.count(piece) != counted.count(piece))
}
