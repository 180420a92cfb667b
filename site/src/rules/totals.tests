// A whole day, played against a model that keeps every bill and coin in one list.
import json
import ../support/samples { noon, pile_of }
import ./cash { Cash, Piece }
import ./change { OddMoney }
import ./closing { Closing, day_cents_over }
import ./refund { plan_refund }
import ./shift { Move, Recount }
import ./tender { Tender }

// With so few ids, steps often meet the same sale.
type Id = Size where it < 4

type Step =
  | ring_up(u8)
  | void_line(Id, Id)
  | void_sale(Id)
  | park
  | resume(Id)
  | pay(Piece, OddMoney)
  | refund(Id, OddMoney)
  | take_out(Piece)
  | undo(Id)
  | recount(lost: Piece, found: Piece?)

// `over` is what has turned up, less what has gone missing.
data Model {
  pieces: List<Piece>,
  card: Int = 0,
  lines: Int = 0,
  over: Int = 0,
  undone: Int = 0,
  paid_since_recount: Map<Size, Payment> = Map(),
}

fn Model.exchange(edit self, taken: Cash, given: Cash, card: Int) {
  @card += card
  for piece in Piece.all {
    for _ in 0..taken.count(piece) { @pieces.push(piece) }
    for _ in 0..given.count(piece) {
      _ = @pieces.remove(@pieces.find(piece) else panic("gave a piece that wasn't there"))
    }
  }
}

fn Model.can_undo(self, id: Size) -> Bool {
  paid = @paid_since_recount.get(id) else return false
  Piece.all.all(piece => {
    @pieces.count(other => other == piece) + paid.given.count(piece) >= paid.taken.count(piece)
  })
}

fn play(edit shift: Shift, edit model: Model, step: Step) {
  match step {
    :ring_up(cents) => {
      shift.ring_up("Snack", Int(cents) + 1, noon)
      model.lines += 1
    }
    :void_line(id, position) => shift.void_line(id, position, noon)
    :void_sale(id) => shift.void_sale(id, Void { at: noon, reason: :canceled })
    :park => shift.park(shift.current else return, "")
    :resume(id) => shift.resume(id)
    :pay(piece, odd_money) => {
      id = shift.current else return
      (total, tender) = (shift.sales[id].total(), Tender { handed: pile_of([piece]), card: :rest })
      :ready(change) = tender.outcome(total, shift.drawer, odd_money) else return
      shift.pay(id, tender.payment(total, change, noon))
      model.exchange(tender.handed, change, max(total - piece.cents, 0))
      model.paid_since_recount[id] = tender.payment(total, change, noon)
    }
    :refund(id, odd_money) => {
      some(:paid(paid)) = shift.sales.get(id)?.status else return
      refund = plan_refund(paid, shift.drawer, odd_money) else return
      model.exchange(refund.taken, refund.given, -paid.card)
      shift.refund(id, refund)
      _ = model.paid_since_recount.swap_remove(id)
    }
    :undo(id) => {
      shift.undo_payment(id, noon) catch _ {
        expect not model.can_undo(id)
        return
      }

      paid = model.paid_since_recount.swap_remove(id) else panic("undid a payment that's settled")
      model.exchange(paid.given, paid.taken, -paid.card)
      model.undone += 1
    }
    :recount(lost, found) => {
      if model.pieces.find(lost) is some(place) { model.over -= model.pieces.remove(place).cents }
      if found is some(piece) {
        model.pieces.push(piece)
        model.over += piece.cents
      }

      model.paid_since_recount = Map()
      counted = pile_of(model.pieces)
      shift.recount(Recount { at: noon, held: shift.drawer, counted, successor: "" })
    }
    :take_out(piece) => {
      shift.move_cash(Move { at: noon, taken: Cash.empty(), given: pile_of([piece]), note: "" })
      model.exchange(Cash.empty(), pile_of([piece]), 0)
    }
  }
}

test "at closing, every piece and every line is accounted for" (
  float: List<Piece>,
  steps: List<Step>,
) {
  var shift = Shift(noon, "", pile_of(float)), model = Model { pieces: float }
  for step in steps {
    play(edit shift, edit model, step) catch _ { continue }  // A refused step changes neither.
  }

  day = Closing(shift, pile_of(model.pieces), noon)
  totals = Totals.of(day.shift)
  sold = items_sold(day.shift)
  expect day.shift.drawer == day.counted and totals.card == model.card
  expect sold.sum(group => group.quantity) + voided_lines(day.shift).size == model.lines
  expect sold.sum(group => group.cents()) == totals.sold
  expect day_cents_over(day.shift, day.counted) == model.over
  expect day.shift.sales.sum(sale => sale.undone.size) == model.undone
  expect json.try_decode<Closing>(json.encode(day)) == day
}
