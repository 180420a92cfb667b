import ../support/samples { noon }
import ./sale { Payment }
import ./shift { Move, Recount }
import ./totals { Totals, items_sold, voided_lines }

// Tea by cash and card with a bun voided, soup that's refunded, a parked pie, and a top-up.
fn busy_shift() -> Shift {
  var shift = Shift(noon, "Ana", Cash.of([(:one, 10), (:quarter, 4)]))
  (one, five) = (Cash.of([(:one, 1)]), Cash.of([(:five, 1)]))
  shift.ring_up("Tea", 125, noon)
  shift.ring_up("Bun", 150, noon)
  shift.void_line(0, 1, noon)
  shift.pay(0, Payment { at: noon, taken: one, given: Cash.empty(), card: 35, donated: 10 })
  shift.ring_up("Soup", 400, noon)
  shift.pay(1, Payment { at: noon, taken: five, given: one })
  shift.refund(1, Payment { at: noon, taken: Cash.empty(), given: Cash.of([(:one, 4)]) })
  shift.ring_up("Pie", 300, noon)
  shift.park(2, "")
  shift.move_cash(Move { at: noon, taken: Cash.of([(:dime, 50)]), given: one, note: "" })
  shift
}

test "the totals leave out what was voided, refunded or parked" {
  shift = busy_shift()
  expect Totals.of(shift) == Totals {
    sold: 125,
    donated: 10,
    card: 35,
    taken: 600,
    given: 500,
    put_in: 500,
    taken_out: 100,
  }

  expect items_sold(shift).map(group => "{group.quantity} {group.name}") == ["1 Tea"]
  expect shift.drawer.cents() == 1600
}

test "closing voids a parked sale, and keeps the earlier voids" {
  closing = Closing(busy_shift(), Cash.empty(), noon + 1h)
  expect voided_lines(closing.shift).map(line => "{line.name} {line.void.reason.name}")
    == ["Bun removed", "Soup refunded", "Pie abandoned"]
}

test "a loss that a recount found is still in the day's difference" {
  var shift = busy_shift()
  counted = Cash.of([(:five, 3)])
  shift.recount(Recount { at: noon, held: shift.drawer, counted, successor: "" })
  day = Closing(shift, counted, noon)
  expect day_cents_over(day.shift, day.counted) == -100
}
