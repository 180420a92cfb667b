// The end of a day: a shift that can no longer change, and the cash that was counted.
import json { Json }
import ./cash { Cash, Piece }
import ./sale { Void }
import ./shift { Shift, keeps_record }

pub type Closing {
  pub readonly shift: Shift,
  pub readonly counted: Cash,
  pub readonly closed_at: Moment,
}

pub Closing is Json

// Sales that were never paid for are voided, so that they show on the report.
pub fn Closing.new(open: Shift, counted: Cash, closed_at: Moment) -> Closing {
  claim if succeeds { keeps_record(open.sales, result.shift.sales) }
  claim if succeeds {
    result.shift.drawer == open.drawer and result.counted == counted
  }

  var shift = copy open
  for id, sale in open.sales {
    invariant keeps_record(open.sales, shift.sales) and shift.drawer == open.drawer

    if sale.is_unfinished() {
      shift.void_sale(id, Void { at: closed_at, reason: :abandoned })
    }
  }

  Closing { shift, counted, closed_at }
}

// It's positive when the drawer is over, and negative when it's short.
pub fn difference(expected: Cash, counted: Cash) -> Int { counted.cents() - expected.cents() }

// The kinds to count again. There may be some even when the totals agree.
pub fn mismatches(expected: Cash, counted: Cash) -> List<Piece> {
  Piece.all.reversed().filter(piece => expected.count(piece) != counted.count(piece))
}
