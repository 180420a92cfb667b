// The end of a day: a shift that can no longer change, and the cash that was counted.
import json { Json }
import ./cash { Cash }
import ./comparing { cents_over }
import ./sale { Sale, Void, voids_the_rest }
import ./shift { Shift, cash_given, cash_taken, keeps_record }

pub type Closing {
  pub readonly shift: Shift,
  pub readonly counted: Cash,
  pub readonly closed_at: Moment,
}

pub Closing is Json

// Sales that were never paid for are voided, so that they show on the report.
pub fn Closing.new(open: Shift, counted: Cash, closed_at: Moment) -> Closing {
  claim succeeds and result.counted == counted and result.closed_at == closed_at
  claim succeeds
    and keeps_record(open.sales, result.shift.sales)
    and is_same_day(open, result.shift)
  claim succeeds
    and every id, sale in open.sales { closes_as(sale, result.shift.sales[id], closed_at) }

  // No sale is left unpaid, where it would be neither sold nor voided.
  claim succeeds and every sale in result.shift.sales { not sale.is_unfinished() }

  var shift = copy open
  for id, sale in open.sales {
    invariant every later in id..open.sales.size { shift.sales[later] == open.sales[later] }

    if sale.is_unfinished() {
      shift.void_sale(id, Void { at: closed_at, reason: :abandoned })
    }
  }

  Closing { shift, counted, closed_at }
}

// They differ only in what has become of their sales.
spec fn is_same_day(before: Shift, after: Shift) -> Bool {
  after.opened_at == before.opened_at
    and after.volunteer == before.volunteer
    and after.opening == before.opening
    and after.drawer == before.drawer
    and after.moves == before.moves
    and after.recounts == before.recounts
    and after.sales.size == before.sales.size
}

// An unpaid sale is voided, and any other stays just as it is, with its payment and its refund.
spec fn closes_as(before: Sale, after: Sale, at: Moment) -> Bool {
  if not before.is_unfinished() { return after == before }
  after.status is :canceled
    and after.undone == before.undone
    and voids_the_rest(before.lines, after.lines, Void { at, reason: :abandoned })
}

// How far a closing count is over the expected cash, including what recounts have already found.
pub fn day_cents_over(shift: Shift, counted: Cash) -> Int {
  spec expected = shift.opening.cents()
    + cash_taken(shift.sales, shift.moves)
    - cash_given(shift.sales, shift.moves)
  claim result == counted.cents() - expected
  claim result == counted.cents() - shift.expected_cents()

  shift.recounts.sum(recount => cents_over(recount.held, recount.counted))
    + cents_over(shift.drawer, counted)
}
