// The figures on a report, added up from a shift's record.
import ./sale { Group, Line, Payment, Void, grouped }
import ./shift { Shift, cash_given, cash_taken }

// `taken` and `given` are for sales and refunds, and `put_in` and `taken_out` for all else.
pub data Totals {
  sold: Int = 0,
  donated: Int = 0,
  card: Int = 0,
  taken: Int = 0,
  given: Int = 0,
  put_in: Int = 0,
  taken_out: Int = 0,
}

fn Totals.add(edit self, payment: Payment) {
  @donated += payment.donated
  @card += payment.card
  @taken += payment.taken.cents()
  @given += payment.given.cents()
}

pub fn Totals.of(shift: Shift) -> Totals {
  claim result.taken + result.put_in == cash_taken(shift.sales, shift.moves)
  claim result.given + result.taken_out == cash_given(shift.sales, shift.moves)

  // Every cent that was sold or donated is on a card or in the drawer.
  claim result.sold + result.donated == result.card + result.taken - result.given

  var totals = Totals {}
  for id, sale in shift.sales {
    invariant totals.taken == cash_taken(shift.sales[..id], [])
    invariant totals.sold + totals.donated == totals.card + totals.taken - totals.given

    match sale.status {
      :unfinished | :canceled => {}
      :paid(payment) => {
        totals.sold += sale.total()
        totals.add(payment)
      }
      :refunded(payment, refund) => {
        totals.add(payment)
        totals.add(refund)
      }
    }
  }

  totals.put_in = shift.moves.sum(move => move.taken.cents())
  totals.taken_out = shift.moves.sum(move => move.given.cents())
  totals
}

// What was paid for and kept, with the biggest earner first.
pub fn items_sold(shift: Shift) -> List<Group> {
  var lines = List<Line>()
  for sale in shift.sales {
    if sale.status is :paid(_) { lines.append(sale.lines.filter(line => line.void is none)) }
  }

  grouped(lines).sorted_by(group => -group.cents())
}

pub data VoidedLine { sale_id: Size, position: Size, name: Text, price: Int, void: Void }

pub fn voided_lines(shift: Shift) -> List<VoidedLine> {
  // None is left out.
  claim every sale_id, sale in shift.sales { lists_voids(result, sale_id, sale.lines) }

  var found = List<VoidedLine>()
  for sale_id, sale in shift.sales {
    invariant every id in 0..sale_id { lists_voids(found, id, shift.sales[id].lines) }

    for position, line in sale.lines {
      invariant lists_voids(found, sale_id, sale.lines[..position])

      void = line.void else continue
      found.push(VoidedLine { sale_id, position, name: line.name, price: line.price, void })
    }
  }

  found
}

spec fn lists_voids(list: [VoidedLine], sale_id: Size, lines: [Line]) -> Bool {
  every position, line in lines {
    if line.void is some(void) {
      list.has(VoidedLine { sale_id, position, name: line.name, price: line.price, void })
    }
  }
}
