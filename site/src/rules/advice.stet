// What to suggest when change is awkward, or can't be made at all. It takes two steps:
// - `suggest` finds a Suggestion: a handful to ask for, and all that would then be given back. That
//   may include the customer's own money. A refund uses it as it is.
// - `advise` turns that into Advice for someone who's paying, whose own money is handed back and
//   isn't called change.
// For an Apple at 70¢ and a $10 bill, one Suggestion is "add $1, and get $10.30". As Advice, that's
// "give $1 instead of the $10, and get 30¢".
//
// Throughout, `drawer` leaves out what the customer has `handed` over, and `filled` is the two
// together. `usual` is the change that the till gives without advice, if it can give any.
import ./cash { Cash, Piece, kinds }
import ./change { OddMoney, choose_change, make_change }

part advice_proof

// What a customer is likely to have in a pocket, and how many pieces it's polite to ask for.
const pocket_pieces: List<Piece> = [:penny, :nickel, :dime, :quarter, :one]
const largest_handful = 4
const handfuls: Handfuls = every_handful()

// Returns them with the fewest pieces first.
fn every_handful() -> List<Cash> {
  var found: List<Cash> = [Cash.empty()]
  for _ in 0..largest_handful {
    for smaller in copy found {
      for piece in pocket_pieces {
        handful = smaller.plus(Cash.of([(piece, 1)]))
        if not found.has(handful) { found.push(handful) }
      }
    }
  }

  found[1..]
}

// If the customer adds `extra`, they get `change` back.
pub data Suggestion { extra: Cash, change: Cash }

// It's a fair trade that `source` can make, and fewer pieces cross the counter than in `usual`, the
// change without it. So if there's no such change, any fair trade helps.
spec fn helps(source: Cash, owed: Int, usual: Cash?, extra: Cash, change: Cash) -> Bool {
  source.holds(change)
    and change.cents() == owed + extra.cents()
    and if usual is some(pieces) { extra.size() + change.size() < pieces.size() } else { true }
}

pub spec fn nothing_helps(source: Cash, owed: Int, usual: Cash?) -> Bool {
  every extra in handfuls {
    every change: Cash { not helps(source, owed, usual, extra, change) }
  }
}

pub fn suggest(drawer: Cash, handed: Cash, owed: Int, odd_money: OddMoney) -> Suggestion? {
  spec filled = drawer.plus(handed)
  spec usual = choose_change(filled, owed, odd_money)
  spec has_no_change = usual is none
  spec is_passed_over = odd_money is :kept and usual?.is_ordinary() == true

  claim if result is some(found) { helps(filled, owed, usual, found.extra, found.change) }
  claim if result is some(found) { handfuls.has(found.extra) }
  claim if result is none and (odd_money is :given or has_no_change) {
    nothing_helps(filled, owed, usual)
  }

  // Nobody is asked for a kind of piece only to be given it back.
  claim if result is some(found) { share_no_kind(found.extra, found.change) }

  // While odd money is kept, a suggestion does without it whenever one can help that way.
  claim if odd_money is :kept and result?.change.is_ordinary() != true {
    nothing_helps(filled.ordinary(), owed, usual)
  }

  // Nor does one bring it into change that had none.
  claim if is_passed_over and result is some(found) { found.change.is_ordinary() }

  // The drawer's own is the last resort, even once the extra coins have gone in.
  claim if odd_money is :kept and result is some(found) {
    has_only_their_odd_money(found.change, handed)
      or needs_odd_money(drawer, handed, found.extra, owed)
  }

  filled = drawer.plus(handed)
  usual = choose_change(filled, owed, odd_money)

  // Unless odd money is kept, any piece is as good as another, so one search does.
  if odd_money is :given { return search(filled, owed, usual) }

  // Otherwise there are three, each with more odd money to draw on. The first has none, and wins
  // even if it takes a larger handful.
  if search(filled.ordinary(), owed, usual) is some(found) { return found }

  // Saving pieces is no reason to bring odd money into change that has none.
  if usual?.is_ordinary() == true { return none }

  // The second has the customer's own, since handing that back costs the drawer nothing.
  with_theirs = drawer.ordinary().plus(handed)
  if search(with_theirs, owed, usual) is some(found) { return found }

  // The last has the drawer's too. It leaves out any handful that would let `with_theirs` make the
  // change, since the till would then give that, perhaps in more pieces than the customer was told.
  // Where there's no usual change, the second search has shown that there's no such handful.
  prove every at in 0..handfuls.size {
    every change: Cash {
      if has_no_change { not is_paid_with(with_theirs, handfuls[at], owed, change) }
    }
  } by {
    if has_no_change { none_can_pay(with_theirs, owed, at, change) }
  }

  search(filled, owed, usual, preferred: with_theirs)
}

// Asks for as few pieces as will help, and among those, for the ones that leave the least change.
// The change comes from `source`. It skips a handful with which `preferred` could make the change.
fn search(source: Cash, owed: Int, usual: Cash?, preferred: Cash? = none) -> Suggestion? {
  proved require is_unbeaten(usual, source, owed)
  claim if result is some(found) {
    helps(source, owed, usual, found.extra, found.change)
      and handfuls.has(found.extra)
      and share_no_kind(found.extra, found.change)
      and falls_short(preferred, found.extra, owed)
  }

  claim if result is none {
    every extra in handfuls { is_of_no_use(source, owed, usual, preferred, extra) }
  }

  var best: Suggestion? = none
  for at, extra in handfuls {
    invariant if best is some(found) {
      no_fewer_help(source, owed, usual, preferred, at, found.extra.size())
    } else {
      every tried in 0..at {
        is_of_no_use(source, owed, usual, preferred, handfuls[tried])
      }
    }

    invariant if best is some(found) {
      every later in at..handfuls.size { found.extra.size() <= handfuls[later].size() }
    }

    if best is some(found) and extra.size() > found.extra.size() { break }
    change = make_change(source, owed + extra.cents()) else continue
    if usual is some(pieces) and extra.size() + change.size() >= pieces.size() { continue }
    if best is some(found) and change.size() >= found.change.size() { continue }
    if preferred is some(cash) and make_change(cash.plus(extra), change.cents()) is not none {
      continue
    }

    prove every piece: Piece { extra.count(piece) == 0 or change.count(piece) == 0 } by {
      is_not_on_both_sides(source, owed, usual, preferred, at, change, piece)
    }

    best = Suggestion { extra, change }
  }

  best
}

// The customer gives `extra` instead of `handed_back`, which may be nothing. They've then handed
// over `paying` in all, and get `change`.
pub data Advice { extra: Cash, handed_back: Cash, paying: Cash, change: Cash }

pub fn advise(drawer: Cash, handed: Cash, owed: Int, odd_money: OddMoney) -> Advice? {
  spec suggested = suggest(drawer, handed, owed, odd_money)

  claim (result is none) == (suggested is none)
  claim if result is some(told) and suggested is some(found) {
    told.extra == found.extra and every piece: Piece {
      back = told.handed_back.count(piece)
      back == min(handed.count(piece), found.change.count(piece))
        and told.paying.count(piece) == handed.count(piece) - back + found.extra.count(piece)
        and told.change.count(piece) == found.change.count(piece) - back
    }
  }

  // The change is in the drawer even without the customer's money.
  claim if result is some(told) { drawer.holds(told.change) }

  // While odd money is kept, it's only named as change that can't be given without it.
  claim every other: Cash {
    if odd_money is :kept and result is some(told) and not told.change.is_ordinary() {
      not could_replace(other, drawer, told)
    }
  }

  Suggestion { extra, change } = try suggest(drawer, handed, owed, odd_money)
  handed_back = handed.shared_with(change)
  paying = handed.minus(handed_back).plus(extra)
  advice = Advice { extra, handed_back, paying, change: change.minus(handed_back) }

  // Any other way, together with what's handed back, would have spared the drawer's odd money.
  prove every other: Cash {
    if odd_money is :kept and could_replace(other, drawer, advice) { advice.change.is_ordinary() }
  } by {
    prove every piece: Piece {
      other.count(piece) + advice.handed_back.count(piece)
        <= to_hand(drawer, handed, advice.extra, piece)
    }

    prove does_without(drawer, handed, advice.extra, owed, joined(other, advice.handed_back))
  }

  advice
}

// The most that a customer is ever asked to go without.
const largest_shortfall = 99

// The nearest that the drawer can come to what's owed from below, for a customer who doesn't mind.
pub fn nearest_below(drawer: Cash, owed: Int) -> Cash? {
  claim if result is some(change) { drawer.holds(change) and 0 < owed - change.cents() < 100 }

  // Nobody is asked to give up more than they have to.
  claim every other: Cash {
    if drawer.holds(other) and 0 < owed - other.cents() < 100 {
      result is some(change) and change.cents() >= other.cents()
    }
  }

  for shortfall in 1..=largest_shortfall {
    if make_change(drawer, owed - shortfall) is some(change) { return change }
  }

  none
}
