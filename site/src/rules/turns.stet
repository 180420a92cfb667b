// Who was on the till when. Each count ends a turn, whether or not anyone takes over.
import ./cash { Cash }
import ./comparing { cents_over }
import ./shift { Recount, Shift, cash_given, cash_taken }

// `recounted_at` is none for the last turn, which ends with the closing count.
pub data Turn { volunteer: Text, held: Cash, counted: Cash, recounted_at: Moment? }

// The last one who was named, once these recounts had been recorded.
spec fn on_the_till(opener: Text, recounts: [Recount]) -> Text {
  last = recounts.last() else return opener
  if last.successor.is_empty() {
    on_the_till(opener, recounts[..recounts.size - 1])
  } else {
    last.successor
  }
}

pub fn turns(shift: Shift, closing_count: Cash) -> List<Turn> {
  // There's one for each recount, in the order recorded, and then one for the closing. Nobody is
  // charged with the count at which they took over.
  claim result.size == shift.recounts.size + 1
  claim every i, turn in result {
    turn.volunteer == on_the_till(shift.volunteer, shift.recounts[..i])
  }

  claim every i, recount in shift.recounts {
    turn = result[i]
    turn.held == recount.held
      and turn.counted == recount.counted
      and turn.recounted_at == recount.at
  }

  claim result.last() is some(turn)
    and turn.held == shift.drawer
    and turn.counted == closing_count
    and turn.recounted_at is none

  // A recount never hides a loss.
  spec expected = shift.opening.cents()
    + cash_taken(shift.sales, shift.moves)
    - cash_given(shift.sales, shift.moves)
  claim result.sum(turn => cents_over(turn.held, turn.counted)) == closing_count.cents() - expected

  var found = List<Turn>(), volunteer = copy shift.volunteer
  for recount in shift.recounts {
    found.push(Turn {
      volunteer,
      held: recount.held,
      counted: recount.counted,
      recounted_at: recount.at,
    })

    if not recount.successor.is_empty() { volunteer = recount.successor }
  }

  found.push(Turn { volunteer, held: shift.drawer, counted: closing_count, recounted_at: none })
  found
}

// Those who gave a name, in order. One is named again only if someone else came between.
pub fn volunteers(shift: Shift) -> List<Text> {
  var names = List<Text>()
  for name in [shift.volunteer] + shift.recounts.map(recount => recount.successor) {
    if not name.is_empty() and names.last() != name { names.push(name) }
  }

  names
}
