// The figures on a report, added up from a shift's record.
import ./cash { Cash }
import ./closing { Closing }
import ./sale { Group, Line, Payment, Sale, Void, grouped, is_in_group, keeps_lines }
import ./shift { Shift, cash_given, cash_taken }

part totals_proof

// `taken` and `given` are for sales and refunds, and `put_in` and `taken_out` for all else.
pub data Totals {
  sold: Int = 0,
  donated: Int = 0,
  card: Int = 0,
  taken: Int = 0,
  given: Int = 0,
  put_in: Int = 0,
  taken_out: Int = 0,
}

fn Totals.add(edit self, payment: Payment) {
  @donated += payment.donated
  @card += payment.card
  @taken += payment.taken.cents()
  @given += payment.given.cents()
}

pub fn Totals.of(shift: Shift) -> Totals {
  // A sale that's unpaid, voided or refunded adds nothing to these three.
  claim result.sold == shift.sales.sum(sale => lines_sold(sale).sum(line => line.price))
  claim result.donated
    == shift.sales.sum(sale => if sale.status is :paid(paid) { paid.donated } else { 0 })
  claim result.card
    == shift.sales.sum(sale => if sale.status is :paid(paid) { paid.card } else { 0 })

  claim result.put_in == cash_taken([], shift.moves)
    and result.taken_out == cash_given([], shift.moves)
  claim result.taken + result.put_in == cash_taken(shift.sales, shift.moves)
  claim result.given + result.taken_out == cash_given(shift.sales, shift.moves)

  // Every cent that was sold or donated is on a card or in the drawer.
  claim result.sold + result.donated == result.card + result.taken - result.given

  var totals = Totals {}
  for id, sale in shift.sales {
    invariant totals.taken == cash_taken(shift.sales[..id], [])
    invariant totals.sold + totals.donated == totals.card + totals.taken - totals.given

    match sale.status {
      :unfinished | :canceled => {}
      :paid(payment) => {
        totals.sold += sale.total()
        totals.add(payment)
      }
      :refunded(payment, refund) => {
        totals.add(payment)
        totals.add(refund)
      }
    }
  }

  totals.put_in = shift.moves.sum(move => move.taken.cents())
  totals.taken_out = shift.moves.sum(move => move.given.cents())
  totals
}

spec fn lines_sold(sale: Sale) -> [Line] {
  if sale.status is :paid(_) { sale.lines.filter(line => line.void is none) } else { [] }
}

// What was paid for and kept, with the biggest earner first.
pub fn items_sold(shift: Shift) -> List<Group> {
  // The items add up to the total of sales, and each has the quantity that was really sold.
  claim result.sum(item => item.quantity * item.price) == Totals.of(shift).sold
  claim every item in result {
    item.quantity
      == shift.sales.flat_map(sale => lines_sold(sale)).count(line => is_in_group(line, item))
  }

  var lines = List<Line>()
  for id, sale in shift.sales {
    invariant lines == shift.sales[..id].flat_map(done => lines_sold(done))
    invariant lines.sum(line => line.price)
      == shift.sales[..id].sum(done => lines_sold(done).sum(line => line.price))

    if sale.status is :paid(_) { lines.append(sale.lines.filter(line => line.void is none)) }
  }

  grouped(lines).sorted_by(group => -group.cents())
}

pub data VoidedLine { sale_id: Size, position: Size, name: Text, price: Int, void: Void }

pub fn voided_lines(shift: Shift) -> List<VoidedLine> {
  // None is left out.
  claim every sale_id, sale in shift.sales { lists_voids(result, sale_id, sale.lines) }

  // Each one is a line that was voided, just as the record has it.
  claim every listed in result {
    shift.sales.get(listed.sale_id) is some(sale)
      and sale.lines.get(listed.position) is some(line)
      and line.name == listed.name
      and line.price == listed.price
      and line.void == listed.void
  }

  // They're in the record's order, so none is listed twice.
  claim every later in 0..result.size {
    every earlier in 0..later {
      is_before(result[earlier], result[later].sale_id, result[later].position)
    }
  }

  claim result.sum(listed => listed.price) == shift.sales.sum(sale => cents_voided(sale.lines))

  var found = List<VoidedLine>()
  for sale_id, sale in shift.sales {
    invariant every id in 0..sale_id { lists_voids(found, id, shift.sales[id].lines) }

    for position, line in sale.lines {
      invariant lists_voids(found, sale_id, sale.lines[..position])

      void = line.void else continue
      found.push(VoidedLine { sale_id, position, name: line.name, price: line.price, void })
    }
  }

  found
}

// Nothing that was rung up goes missing from a closing report, or is on it twice.
pub proof fn all_is_sold_or_voided(open: Shift, counted: Cash, at: Moment) {
  claim if Closing(open, counted, at) returns day {
    Totals.of(day.shift).sold + voided_lines(day.shift).sum(listed => listed.price)
      == open.sales.sum(sale => sale.lines.sum(line => line.price))
  }

  if Closing(open, counted, at) returns day { sales_split(open.sales, day.shift.sales) }
}

spec fn cents_voided(lines: [Line]) -> Int {
  lines.sum(line => if line.void is none { 0 } else { line.price })
}

spec fn is_before(listed: VoidedLine, sale_id: Int, position: Int) -> Bool {
  listed.sale_id < sale_id or (listed.sale_id == sale_id and listed.position < position)
}

spec fn lists_voids(list: [VoidedLine], sale_id: Size, lines: [Line]) -> Bool {
  every position, line in lines {
    if line.void is some(void) {
      list.has(VoidedLine { sale_id, position, name: line.name, price: line.price, void })
    }
  }
}
