// Why it's enough for `fewest` to try two counts of each piece.
//
// Suppose that a way to pay holds back two or more of its largest piece. Its smaller pieces are
// then worth at least two of that piece, and some of them add up to exactly one or two of it
// (`can_be_traded`). Trading those for the larger piece pays the same amount, and takes no more
// pieces. Doing so again and again ends at a way that holds back at most one (`traded_up`).
part of change

spec fn cents_of(kind: Int) -> Int {
  require 0 <= kind < kinds
  claim result >= 1

  Piece.all[kind].cents
}

spec fn size_of(counts: [u32]) -> Int { counts.sum(count => Int(count)) }

spec fn is_within(counts: [u32], held: [u32]) -> Bool {
  counts.size == held.size and every kind in 0..held.size { counts[kind] <= held[kind] }
}

spec fn pays(counts: [u32], held: [u32], amount: Int) -> Bool {
  held.size <= kinds and is_within(counts, held) and worth(counts) == amount
}

spec fn is_as_short(found: List<u32>?, other: [u32]) -> Bool {
  found is some(counts) and size_of(counts) <= size_of(other)
}

spec fn most_that_fit(held: [u32], amount: Int) -> Int {
  require 1 <= held.size <= kinds

  min(Int(held[held.size - 1]), amount / cents_of(held.size - 1))
}

// Quarters, fives and fifties are bundled in pairs. Each bundle's worth then divides the next
// one's.
spec fn bundle(kind: Int) -> Int {
  if kind == Int(Piece.quarter) or kind == Int(Piece.five) or kind == Int(Piece.fifty) {
    2
  } else {
    1
  }
}

// The most that can be left out of bundles, among the kinds below this one.
spec fn unpaired_below(kind: Int) -> Int {
  if kind > Int(Piece.fifty) { return 5525 }
  if kind > Int(Piece.five) { return 525 }
  if kind > Int(Piece.quarter) { 25 } else { 0 }
}

// How many of the largest piece go toward the target, in whole bundles.
spec fn picked(counts: [u32], target: Int) -> Int {
  require 1 <= counts.size <= kinds and target >= 0
  claim 0 <= result <= counts[counts.size - 1] and result * cents_of(counts.size - 1) <= target by {
    cases counts.size
  }

  top = counts.size - 1
  fit = most_that_fit(counts, target)
  if bundle(top) == 2 { fit - fit % 2 } else { fit }
}

// What's left of the target after picking from each kind in turn.
spec fn shortfall(counts: [u32], target: Int) -> Int {
  require counts.size <= kinds and target >= 0
  claim 0 <= result <= target

  if counts.is_empty() { return target }
  top = counts.size - 1
  shortfall(counts[..top], target - picked(counts, target) * cents_of(top))
}

// What's left of the pieces after that.
spec fn unpicked(counts: [u32], target: Int) -> [u32] {
  require counts.size <= kinds and target >= 0
  claim is_within(result, counts)
  claim worth(result) == worth(counts) - target + shortfall(counts, target)

  if counts.is_empty() { return [] }
  top = counts.size - 1
  count = picked(counts, target)
  unpicked(counts[..top], target - count * cents_of(top)) + [u32(counts[top] - count)]
}

proof fn bundles_reach(counts: [u32], target: Int) {
  require 1 <= counts.size <= kinds and target >= 0
  require target % (bundle(counts.size - 1) * cents_of(counts.size - 1)) == 0
  require worth(counts) >= target + unpaired_below(counts.size)
  claim shortfall(counts, target) == 0

  top = counts.size - 1
  rest = target - picked(counts, target) * cents_of(top)
  if top > 0 and rest > 0 {
    prove rest % (bundle(top - 1) * cents_of(top - 1)) == 0
    bundles_reach(counts[..top], rest)
  }
}

proof fn can_be_traded(smaller: [u32], cents: Int) {
  require smaller.size < kinds and cents == cents_of(smaller.size) and worth(smaller) >= 2 * cents
  claim shortfall(smaller, cents) == 0 or shortfall(smaller, 2 * cents) == 0

  kind = smaller.size
  if kind == Int(Piece.quarter) {
    // Dimes may not add up to one quarter, but they do to two.
    bundles_reach(smaller, 2 * cents)
  } else if bundle(kind) == 1 {
    // The piece is worth a whole number of bundles, and there are enough of them.
    bundles_reach(smaller, cents)
  } else if smaller[kind - 1] < 5 {
    // Five twos make two fives, and five twenties two fifties. With fewer, the rest make up one.
    bundles_reach(smaller[..kind - 1], cents - picked(smaller, cents) * cents_of(kind - 1))
  }
}

// It takes at least one piece to be worth anything, and two to be worth more than the largest.
proof fn trade_is_no_longer(left: [u32], counts: [u32], cents: Int) {
  require counts.size < kinds and is_within(left, counts) and cents >= cents_of(counts.size)
  claim size_of(left) <= size_of(counts)
  claim if worth(counts) > worth(left) { size_of(left) + 1 <= size_of(counts) }
  claim if worth(counts) > worth(left) + cents { size_of(left) + 2 <= size_of(counts) }

  if counts.size > 0 {
    top = counts.size - 1
    trade_is_no_longer(left[..top], counts[..top], cents)
  }
}

spec fn traded_up(way: [u32], held: [u32], amount: Int) -> [u32] {
  require held.size >= 1 and pays(way, held, amount)
  decreases held[held.size - 1] - way[held.size - 1]
  claim pays(result, held, amount) and size_of(result) <= size_of(way)
  claim 0 <= most_that_fit(held, amount) - result[held.size - 1] <= 1

  top = held.size - 1
  (smaller, cents) = (way[..top], cents_of(top))
  if way[top] >= most_that_fit(held, amount) - 1 { return way }

  proof can_be_traded(smaller, cents)
  gained = if shortfall(smaller, cents) == 0 { 1 } else { 2 }
  left = unpicked(smaller, gained * cents)
  proof trade_is_no_longer(left, smaller, cents)
  traded_up(left + [u32(way[top] + gained)], held, amount)
}
