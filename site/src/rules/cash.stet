// Bills and coins, and piles of them. Every amount in the till is a whole number of cents.
import json { Json }

// Every piece of US money in circulation, from the smallest to the largest.
pub table Piece | cents: Int | face: Str | singular: Str | plural: Str {
  penny         | 1          | "1¢"      | "penny"       | "pennies"
  nickel        | 5          | "5¢"      | "nickel"      | "nickels"
  dime          | 10         | "10¢"     | "dime"        | "dimes"
  quarter       | 25         | "25¢"     | "quarter"     | "quarters"
  half_dollar   | 50         | "50¢"     | "half dollar" | "half dollars"
  dollar_coin   | 100        | "$1"      | "dollar coin" | "dollar coins"
  one           | 100        | "$1"      | "$1 bill"     | "$1 bills"
  two           | 200        | "$2"      | "$2 bill"     | "$2 bills"
  five          | 500        | "$5"      | "$5 bill"     | "$5 bills"
  ten           | 1000       | "$10"     | "$10 bill"    | "$10 bills"
  twenty        | 2000       | "$20"     | "$20 bill"    | "$20 bills"
  fifty         | 5000       | "$50"     | "$50 bill"    | "$50 bills"
  hundred       | 10000      | "$100"    | "$100 bill"   | "$100 bills"
}

pub const kinds = 13

pub fn Piece.is_coin(self) -> Bool { Int(self) <= Int(Piece.dollar_coin) }

// Odd money is what customers don't want in their change. The other kinds are ordinary.
pub fn Piece.is_odd(self) -> Bool { self is :half_dollar | :dollar_coin | :two }

// A pile of money. It has a count for each Piece, in the table's order.
pub data Cash { counts: List<u32> } where counts.size == kinds
pub Cash is Json

// What these counts are worth. They start at the penny, and may stop short of the largest pieces.
pub spec fn worth(counts: [u32]) -> Int {
  require counts.size <= kinds
  claim result >= 0

  if counts.is_empty() { return 0 }
  top = counts.size - 1
  worth(counts[..top]) + counts[top] * Piece.all[top].cents
}

pub fn Cash.empty() -> Cash {
  claim every piece: Piece { result.count(piece) == 0 }
  claim result.cents() == 0

  Cash { counts: List.filled(kinds, u32(0)) }
}

pub fn Cash.of(counts: [(Piece, u32)]) -> Cash {
  var cash = Cash.empty()
  for (piece, count) in counts { cash.set(piece, cash.count(piece) + count) }
  cash
}

pub fn Cash.count(self, piece: Piece) -> u32 { @counts[Int(piece)] }

pub fn Cash.set(edit self, piece: Piece, count: u32) { @counts[Int(piece)] = count }

pub fn Cash.add(edit self, piece: Piece) { @counts[Int(piece)] += 1 }

// Does nothing if the pile has no such piece.
pub fn Cash.remove(edit self, piece: Piece) {
  if @count(piece) > 0 { @counts[Int(piece)] -= 1 }
}

pub fn Cash.cents(self) -> Int {
  claim result == worth(@counts)

  Piece.all.sum(piece => Int(@count(piece)) * piece.cents)
}

// How many bills and coins there are in all.
pub fn Cash.size(self) -> Int { @counts.sum(count => Int(count)) }

pub fn Cash.is_empty(self) -> Bool { @counts.all(count => count == 0) }

pub fn Cash.is_ordinary(self) -> Bool {
  @count(:half_dollar) == 0 and @count(:dollar_coin) == 0 and @count(:two) == 0
}

// The pile without its odd money.
pub fn Cash.ordinary(self) -> Cash {
  claim every piece: Piece {
    result.count(piece) == if piece.is_odd() { 0 } else { @count(piece) }
  }

  claim result.is_ordinary()
  claim every part: Cash { result.holds(part) == (@holds(part) and part.is_ordinary()) }

  Cash {
    counts: List.filled_by(kinds, kind => if Piece.all[kind].is_odd() { 0 } else { @counts[kind] }),
  }
}

// The kinds that the pile has, largest first, which is how money is counted out.
pub fn Cash.pieces(self) -> List<Piece> { Piece.all.reversed().filter(piece => @count(piece) > 0) }

pub fn Cash.holds(self, part: Cash) -> Bool {
  claim result == every piece: Piece { part.count(piece) <= @count(piece) }

  every kind in 0..kinds { part.counts[kind] <= @counts[kind] }
}

// The kinds that it has fewer of than `part` does.
pub fn Cash.lacking(self, part: Cash) -> List<Piece> {
  part.pieces().filter(piece => part.count(piece) > @count(piece))
}

pub fn Cash.plus(self, other: Cash) -> Cash {
  claim every piece: Piece { result.count(piece) == @count(piece) + other.count(piece) }
  claim result.cents() == @cents() + other.cents()

  Cash { counts: List.filled_by(kinds, kind => @counts[kind] + other.counts[kind]) }
}

// The pieces that are in both piles.
pub fn Cash.shared_with(self, other: Cash) -> Cash {
  claim every piece: Piece {
    result.count(piece) == min(@count(piece), other.count(piece))
  }

  Cash { counts: List.filled_by(kinds, kind => min(@counts[kind], other.counts[kind])) }
}

pub fn Cash.minus(self, part: Cash) -> Cash {
  proved require @holds(part)
  claim every piece: Piece { result.count(piece) == @count(piece) - part.count(piece) }
  claim result.cents() == @cents() - part.cents()

  Cash { counts: List.filled_by(kinds, kind => @counts[kind] - part.counts[kind]) }
}
