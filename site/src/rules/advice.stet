// What to suggest when change is awkward, or can't be made at all.
import ./cash { Cash, Piece, kinds }
import ./change { make_change }

part advice_proof

// What a customer is likely to have in a pocket, and how many pieces it's polite to ask for.
const pocket_pieces: List<Piece> = [:penny, :nickel, :dime, :quarter, :one]
const largest_handful = 4
const handfuls: Handfuls = every_handful()

// Returns them with the fewest pieces first.
fn every_handful() -> List<Cash> {
  var found: List<Cash> = [Cash.empty()]
  for _ in 0..largest_handful {
    for smaller in copy found {
      for piece in pocket_pieces {
        handful = smaller.plus(Cash.of([(piece, 1)]))
        if not found.has(handful) { found.push(handful) }
      }
    }
  }

  found[1..]
}

// If the customer adds `extra`, they get `change` back.
pub data Suggestion { extra: Cash, change: Cash }

// It's a fair trade that the drawer can make, and fewer pieces cross the counter than in any way of
// paying what's owed without it. So if there's no such way, any fair trade helps.
spec fn helps(drawer: Cash, owed: Int, extra: Cash, change: Cash) -> Bool {
  drawer.holds(change) and change.cents() == owed + extra.cents() and every plain: Cash {
    if drawer.holds(plain) and plain.cents() == owed { extra.size() + change.size() < plain.size() }
  }
}

pub spec fn nothing_helps(drawer: Cash, owed: Int) -> Bool {
  every extra in handfuls {
    every change: Cash { not helps(drawer, owed, extra, change) }
  }
}

// Asks for as few pieces as will help, and among those, for the ones that leave the least change.
pub fn suggest(drawer: Cash, owed: Int) -> Suggestion? {
  claim if result is some(found) { helps(drawer, owed, found.extra, found.change) }
  claim if result is some(found) { handfuls.has(found.extra) }
  claim if result is none { nothing_helps(drawer, owed) }

  // Nobody is asked for a kind of piece only to be given it back.
  claim if result is some(found) {
    every piece: Piece {
      found.extra.count(piece) == 0 or found.change.count(piece) == 0
    }
  }

  plain = make_change(drawer, owed)
  var best: Suggestion? = none
  for at, extra in handfuls {
    invariant if best is some(found) {
      no_fewer_help(drawer, owed, at, found.extra.size())
    } else {
      every tried in 0..at {
        every change: Cash { not helps(drawer, owed, handfuls[tried], change) }
      }
    }

    invariant if best is some(found) {
      every later in at..handfuls.size { found.extra.size() <= handfuls[later].size() }
    }

    if best is some(found) and extra.size() > found.extra.size() { break }
    change = make_change(drawer, owed + extra.cents()) else continue
    if plain is some(usual) and extra.size() + change.size() >= usual.size() { continue }
    if best is some(found) and change.size() >= found.change.size() { continue }
    prove every piece: Piece { extra.count(piece) == 0 or change.count(piece) == 0 } by {
      is_not_on_both_sides(drawer, owed, at, change, piece)
    }

    best = Suggestion { extra, change }
  }

  best
}

// The customer gives `extra` instead of `handed_back`, which may be nothing. They've then handed
// over `paying` in all, and get `change`.
pub data Advice { extra: Cash, handed_back: Cash, paying: Cash, change: Cash }

// A suggestion as it's put to a customer, whose own money is handed back and isn't called change.
// `drawer` doesn't include what they've handed over.
pub fn advise(drawer: Cash, handed: Cash, owed: Int) -> Advice? {
  spec suggested = suggest(drawer.plus(handed), owed)

  claim (result is none) == (suggested is none)
  claim if result is some(told) and suggested is some(found) {
    told.extra == found.extra and every piece: Piece {
      back = told.handed_back.count(piece)
      back == min(handed.count(piece), found.change.count(piece))
        and told.paying.count(piece) == handed.count(piece) - back + found.extra.count(piece)
        and told.change.count(piece) == found.change.count(piece) - back
    }
  }

  // The change is in the drawer even without the customer's money.
  claim if result is some(told) { drawer.holds(told.change) }

  Suggestion { extra, change } = try suggest(drawer.plus(handed), owed)
  handed_back = handed.shared_with(change)
  paying = handed.minus(handed_back).plus(extra)
  Advice { extra, handed_back, paying, change: change.minus(handed_back) }
}

// The most that a customer is ever asked to go without.
const largest_shortfall = 99

// The nearest that the drawer can come to what's owed from below, for a customer who doesn't mind.
pub fn nearest_below(drawer: Cash, owed: Int) -> Cash? {
  claim if result is some(change) { drawer.holds(change) and 0 < owed - change.cents() < 100 }

  // Nobody is asked to give up more than they have to.
  claim every other: Cash {
    if drawer.holds(other) and 0 < owed - other.cents() < 100 {
      result is some(change) and change.cents() >= other.cents()
    }
  }

  for shortfall in 1..=largest_shortfall {
    if make_change(drawer, owed - shortfall) is some(change) { return change }
  }

  none
}
