// What to suggest when change is awkward, or can't be made at all.
import ./cash { Cash, Piece }
import ./change { make_change }

// What a customer is likely to have in a pocket, and how many pieces it's polite to ask for.
const pocket_pieces: List<Piece> = [:penny, :nickel, :dime, :quarter, :one]
const largest_handful = 4
const handfuls: List<Cash> = every_handful()

// Returns them with the fewest pieces first.
fn every_handful() -> List<Cash> {
  var found: List<Cash> = [Cash.empty()]
  for _ in 0..largest_handful {
    for smaller in copy found {
      for piece in pocket_pieces {
        handful = smaller.plus(Cash.of([(piece, 1)]))
        if not found.has(handful) { found.push(handful) }
      }
    }
  }

  found[1..]
}

// If the customer adds `extra`, they get `change` back.
pub data Suggestion { extra: Cash, change: Cash }

// It's a fair trade that the drawer can make, and fewer pieces cross the counter than in any way of
// paying what's owed without it. So if there's no such way, any fair trade helps.
spec fn helps(drawer: Cash, owed: Int, extra: Cash, change: Cash) -> Bool {
  drawer.holds(change) and change.cents() == owed + extra.cents() and every plain: Cash {
    if drawer.holds(plain) and plain.cents() == owed { extra.size() + change.size() < plain.size() }
  }
}

pub spec fn nothing_helps(drawer: Cash, owed: Int) -> Bool {
  every extra in handfuls {
    every change: Cash { not helps(drawer, owed, extra, change) }
  }
}

// Asks for as few pieces as will help, and among those, for the ones that leave the least change.
pub fn suggest(drawer: Cash, owed: Int) -> Suggestion? {
  claim if result is some(found) { helps(drawer, owed, found.extra, found.change) }
  claim if result is some(found) { handfuls.has(found.extra) }
  claim if result is none { nothing_helps(drawer, owed) }

  plain = make_change(drawer, owed)
  var best: Suggestion? = none
  for extra in handfuls {
    if best is some(found) and extra.size() > found.extra.size() { break }
    change = make_change(drawer, owed + extra.cents()) else continue
    if plain is some(usual) and extra.size() + change.size() >= usual.size() { continue }
    if best is some(found) and change.size() >= found.change.size() { continue }
    best = Suggestion { extra, change }
  }

  best
}

// The most that a customer is ever asked to go without.
const largest_shortfall = 99

// The nearest that the drawer can come to what's owed from below, for a customer who doesn't mind.
pub fn nearest_below(drawer: Cash, owed: Int) -> Cash? {
  claim if result is some(change) { drawer.holds(change) and 0 < owed - change.cents() < 100 }

  // Nobody is asked to give up more than they have to.
  claim every other: Cash {
    if drawer.holds(other) and 0 < owed - other.cents() < 100 {
      result is some(change) and change.cents() >= other.cents()
    }
  }

  for shortfall in 1..=largest_shortfall {
    if make_change(drawer, owed - shortfall) is some(change) { return change }
  }

  none
}
