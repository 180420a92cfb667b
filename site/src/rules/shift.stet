// A day at the till, from the opening count on. Only this file can change a Shift, and
// books.stet rules out swapping it for another. A saved Shift has to add up as it's read.
import json { Json }
import ./cash { Cash, Piece }
import ./comparing { cents_over }
import ./sale { Line, Payment, Price, Sale, Undone, Void, keeps_lines, voids_the_rest }

pub table Refusal | message: Str {
  sale_changed    | "That sale has changed. Please look at it again."
  day_changed     | "The day's figures have changed. Please check the count again."
  drawer_changed  | "What the till holds has changed, so the recount has started over."
  wrong_amount    | "That money doesn't come to the right amount."
  not_in_drawer   | "The drawer doesn't hold that money."
  recounted       | "The drawer has been recounted since this payment, and that already covers the mistake."
  closed          | "The till has been closed."
}

// Money that went in or out with no sale, such as a top-up or a bill that was broken.
pub data Move { at: Moment, taken: Cash, given: Cash, note: Text }

// A count in the middle of the day. `held` is what the till held just before it. `successor` is who
// took over, and is empty if nobody did.
pub data Recount { at: Moment, held: Cash, counted: Cash, successor: Text }

pub type Shift {
  pub readonly opened_at: Moment,
  // The one who opened the till.
  pub readonly volunteer: Text,
  pub readonly opening: Cash,
  // What the till holds. After a recount, that may not come to the expected cash.
  pub readonly drawer: Cash,
  // A sale's id is its position here.
  pub readonly sales: List<Sale> = [],
  pub readonly moves: List<Move> = [],
  pub readonly recounts: List<Recount> = [],
  // The sale on the counter. Any other that's unfinished is parked.
  pub readonly current: Size? = none,
  // The payments' times can't tell us this, since the clock may be set back.
  pub readonly last_paid: Size? = none,
}
  // Apart from what recounts found, the till holds the opening count, plus cash taken, minus cash
  // given back.
  claim @drawer.cents() - @recounts.sum(recount => cents_over(recount.held, recount.counted))
    == @opening.cents() + cash_taken(@sales, @moves) - cash_given(@sales, @moves)

  // The same goes for each kind of bill and coin.
  claim every piece in Piece.all {
    @drawer.count(piece) - pieces_found(@recounts, piece)
      == @opening.count(piece) + pieces_gained(@sales, @moves, piece)
  }

  claim if @current is some(id) { id < @sales.size and @sales[id].is_unfinished() }
  claim every sale in @sales { sale.recounts_when_paid <= @recounts.size }

  // No sale or line is ever removed, and a line that's voided stays just as it is.
  claim every method { keeps_record((old self).sales, @sales) }

  // Nor can the drawer be made to add up by rewriting the opening count, a move or a payment.
  claim every method {
    was = old self
    @opening == was.opening and was.moves.is_prefix_of(@moves) and keeps_payments(was.sales, @sales)
  }

  // A payment keeps its place among the recounts.
  claim every method {
    every id, sale in (old self).sales {
      sale.is_unfinished() or @sales[id].recounts_when_paid == sale.recounts_when_paid
    }
  }

  // A recount is never changed or removed.
  claim every method { (old self).recounts.is_prefix_of(@recounts) }

pub Shift is Json

pub spec fn keeps_record(before: [Sale], after: [Sale]) -> Bool {
  before.size <= after.size
    and every id, sale in before { keeps_lines(sale.lines, after[id].lines) }
}

// An undone payment stays just as it is. Any other still stands, or is kept as refunded or undone.
pub spec fn keeps_payments(before: [Sale], after: [Sale]) -> Bool {
  before.size <= after.size and every id, sale in before {
    now = after[id]
    sale.undone.is_prefix_of(now.undone)
      and (sale.is_unfinished()
        or now.status == sale.status
        or (now.status is :refunded(paid, _) and sale.status == :paid(paid))
        or (now.undone.get(sale.undone.size) is some(next) and sale.status == :paid(next.payment)))
  }
}

// No sale, move or recount has been added, and no sale but this one has changed.
spec fn changes_only(id: Size, before: Shift, after: Shift) -> Bool {
  after.moves == before.moves
    and after.recounts == before.recounts
    and after.sales.size == before.sales.size
    and every other, sale in before.sales { other == id or after.sales[other] == sale }
}

pub spec fn cash_taken(sales: [Sale], moves: [Move]) -> Int {
  from_sales = sales.sum(sale => match sale.status {
    :unfinished | :canceled => 0
    :paid(payment) => payment.taken.cents()
    :refunded(payment, refund) => payment.taken.cents() + refund.taken.cents()
  })

  from_sales + moves.sum(move => move.taken.cents())
}

pub spec fn cash_given(sales: [Sale], moves: [Move]) -> Int {
  for_sales = sales.sum(sale => match sale.status {
    :unfinished | :canceled => 0
    :paid(payment) => payment.given.cents()
    :refunded(payment, refund) => payment.given.cents() + refund.given.cents()
  })

  for_sales + moves.sum(move => move.given.cents())
}

spec fn pieces_gained(sales: [Sale], moves: [Move], piece: Piece) -> Int {
  by_sales = sales.sum(sale => match sale.status {
    :unfinished | :canceled => 0
    :paid(payment) => gained(payment, piece)
    :refunded(payment, refund) => gained(payment, piece) + gained(refund, piece)
  })

  by_sales + moves.sum(move => move.taken.count(piece) - move.given.count(piece))
}

spec fn gained(payment: Payment, piece: Piece) -> Int {
  payment.taken.count(piece) - payment.given.count(piece)
}

spec fn pieces_found(recounts: [Recount], piece: Piece) -> Int {
  recounts.sum(recount => recount.counted.count(piece) - recount.held.count(piece))
}

pub fn Shift.new(opened_at: Moment, volunteer: Str, take opening: Cash) -> Shift {
  claim result.opening == opening and result.drawer == opening
  claim result.sales.is_empty() and result.moves.is_empty() and result.recounts.is_empty()

  Shift { opened_at, volunteer, opening, drawer: opening }
}

// It can fall below zero, if money that a recount found is then taken out.
pub fn Shift.expected_cents(self) -> Int {
  claim result == @opening.cents() + cash_taken(@sales, @moves) - cash_given(@sales, @moves)

  @drawer.cents() - @recounts.sum(recount => cents_over(recount.held, recount.counted))
}

pub fn Shift.is_unfinished(self, id: Size) -> Bool {
  id < @sales.size and @sales[id].is_unfinished()
}

pub fn Shift.parked(self) -> List<Size> {
  claim every id: Size { result.has(id) == (@is_unfinished(id) and @current != id) }

  var ids = List<Size>()
  for id, sale in @sales {
    if sale.is_unfinished() and @current != id { ids.push(id) }
  }

  ids
}

pub fn Shift.latest_payment(self) -> Payment? {
  sale = try @sales.get(try @last_paid)
  if sale.status is :paid(payment) { payment } else { none }
}

// Adds an item to the sale on the counter, or starts a sale with it.
pub fn Shift.ring_up(edit self, name: Str, price: Price, at: Moment) {
  claim if old @current is some(id) {
    @current == id
      and @sales[id].lines == (old @sales)[id].lines + [Line { name, price }]
      and changes_only(id, old self, self)
  } else {
    id = old @sales.size
    @current == id
      and @sales[id].lines == [Line { name, price }]
      and @sales == old @sales + [@sales[id]]
  }

  claim @drawer == old @drawer

  if @current is some(id) {
    @sales[id].add(name, price)
    return
  }

  var sale = Sale(at)
  sale.add(name, price)
  @current = @sales.size
  @sales.push(sale)
}

pub fn Shift.void_line(edit self, id: Size, position: Size, at: Moment) {
  claim succeeds
    == old (@is_unfinished(id)
      and @sales[id].lines.get(position) is some(line)
      and line.void is none)
  claim if fails { identical(self, old self) }

  // Just that line is voided, and its price comes off the total.
  claim if succeeds {
    (was, now) = ((old @sales)[id], @sales[id])
    voided = Line { ..was.lines[position], void: Void { at, reason: :removed } }
    now.lines == was.lines.with_item_at(position, voided)
      and now.total() == was.total() - voided.price
      and now.is_unfinished()
  }

  claim changes_only(id, old self, self) and @drawer == old @drawer and @current == old @current

  if not @is_unfinished(id) { fail Refusal.sale_changed }
  line = @sales[id].lines.get(position) else fail Refusal.sale_changed
  if line.void is not none { fail Refusal.sale_changed }
  @sales[id].void_line(position, at)
}

pub fn Shift.void_sale(edit self, id: Size, void: Void) {
  claim succeeds == old @is_unfinished(id)
  claim if fails { identical(self, old self) }
  claim if succeeds {
    @sales[id].status is :canceled
      and voids_the_rest((old @sales)[id].lines, @sales[id].lines, void)
  }

  claim changes_only(id, old self, self) and @drawer == old @drawer

  if not @is_unfinished(id) { fail Refusal.sale_changed }
  @sales[id].cancel(void)
  if @current == id { @current = none }
}

pub fn Shift.park(edit self, id: Size, label: Str) {
  claim succeeds == old @is_unfinished(id)
  claim if fails {
    identical(self, old self)
  } else {
    @is_unfinished(id) and @current != id and @sales[id].label == label
  }

  claim changes_only(id, old self, self) and @drawer == old @drawer
  claim every i, sale in old @sales {
    @sales[i].lines == sale.lines and @sales[i].total() == sale.total()
  }

  if not @is_unfinished(id) { fail Refusal.sale_changed }
  @sales[id].set_label(label)
  if @current == id { @current = none }
}

// Whichever sale was on the counter is parked in its place.
pub fn Shift.resume(edit self, id: Size) {
  claim succeeds == old @is_unfinished(id)
  claim if fails { identical(self, old self) } else { @current == id }
  claim @sales == old @sales and @moves == old @moves and @drawer == old @drawer

  if not @is_unfinished(id) { fail Refusal.sale_changed }
  @current = id
}

// The customer's money goes into the drawer first, so it can be part of their own change.
pub fn Shift.pay(edit self, id: Size, payment: Payment) {
  claim succeeds
    == old (@is_unfinished(id)
      and payment.settles(@sales[id].total())
      and can_exchange(@drawer, payment.taken, payment.given))
  claim if fails { identical(self, old self) } else { @sales[id].status == :paid(payment) }
  claim if succeeds { @sales[id].lines == (old @sales)[id].lines }
  claim changes_only(id, old self, self)

  // The customer parts with the price of the lines that stand and their gift, and the card pays for
  // no more than those lines.
  claim if succeeds {
    price = @sales[id].lines.sum(line => if line.void is none { line.price } else { 0 })
    @drawer.cents() - old @drawer.cents() + payment.card == price + payment.donated
      and 0 <= payment.card <= price
      and payment.donated >= 0
  }

  // The change that stays in view to be counted out is this customer's.
  claim if succeeds { @latest_payment() == payment and @last_paid == id }
  claim if succeeds { @sales[id].recounts_when_paid == @recounts.size }

  if not @is_unfinished(id) { fail Refusal.sale_changed }
  if not payment.settles(@sales[id].total()) { fail Refusal.wrong_amount }
  @drawer = exchanged(@drawer, payment.taken, payment.given)
  @sales[id].pay(payment, @recounts.size)
  @last_paid = id
  if @current == id { @current = none }
}

// Fails with the reason if this sale has no payment that can be undone.
pub fn Shift.payment_to_undo(self, id: Size) -> Payment {
  some(:paid(paid)) = @sales.get(id)?.status else fail Refusal.sale_changed
  if @sales[id].recounts_when_paid < @recounts.size { fail Refusal.recounted }
  if not @drawer.plus(paid.given).holds(paid.taken) { fail Refusal.not_in_drawer }
  paid
}

// Whichever sale was on the counter is parked in its place.
pub fn Shift.undo_payment(edit self, id: Size, at: Moment) {
  claim succeeds
    == old (id < @sales.size
      and @sales[id].status is :paid(paid)
      and @sales[id].recounts_when_paid == @recounts.size
      and can_exchange(@drawer, paid.given, paid.taken))
  claim if fails { identical(self, old self) } else { @current == id }
  claim changes_only(id, old self, self)

  // The very pieces change hands again, nothing is voided, and the payment stays on the record.
  claim if succeeds and (old @sales)[id].status is :paid(payment) {
    (was, now) = ((old @sales)[id], @sales[id])
    now.lines == was.lines
      and now.undone == was.undone + [Undone { payment, at }]
      and payment.amount() == was.total()
      and every piece: Piece {
        @drawer.count(piece) == (old @drawer).count(piece) - gained(payment, piece)
      }
  }

  payment = @payment_to_undo(id)
  @drawer = exchanged(@drawer, payment.given, payment.taken)
  @sales[id].undo_payment(Undone { payment, at })
  @current = id
}

pub fn Shift.refund(edit self, id: Size, refund: Payment) {
  claim succeeds
    == old (id < @sales.size
      and @sales[id].status is :paid(paid)
      and refund.reverses(paid)
      and can_exchange(@drawer, refund.taken, refund.given))
  claim if fails { identical(self, old self) }
  claim if succeeds {
    (was, now) = ((old @sales)[id], @sales[id])
    was.status is :paid(paid)
      and now.status == :refunded(paid, refund)
      and voids_the_rest(was.lines, now.lines, Void { at: refund.at, reason: :refunded })
  }

  claim changes_only(id, old self, self)

  // The drawer loses just the cash that the sale brought in, and the card gets back just its
  // charge.
  claim if succeeds and (old @sales)[id].status is :paid(paid) {
    @drawer.cents() == old @drawer.cents() - (paid.taken.cents() - paid.given.cents())
      and refund.card == -paid.card
  }

  if id >= @sales.size or @sales[id].status is not :paid(_) { fail Refusal.sale_changed }
  drawer = exchanged(@drawer, refund.taken, refund.given)
  if not @sales[id].refund(refund) { fail Refusal.wrong_amount }
  @drawer = drawer
}

pub fn Shift.move_cash(edit self, move: Move) {
  claim succeeds == can_exchange(old @drawer, move.taken, move.given)
  claim if fails { identical(self, old self) } else { @moves == old @moves + [move] }
  claim @sales == old @sales

  @drawer = exchanged(@drawer, move.taken, move.given)
  @moves.push(move)
}

pub fn Shift.recount(edit self, recount: Recount) {
  claim succeeds == (recount.held == old @drawer)
  claim if fails { identical(self, old self) }
  claim if succeeds {
    @drawer == recount.counted and @recounts == old @recounts + [recount]
  }

  claim identical(self, Shift { ..old self, drawer: @drawer, recounts: @recounts })

  // Nobody can make a loss go away by counting again.
  claim @expected_cents() == old @expected_cents()

  if recount.held != @drawer { fail Refusal.drawer_changed }
  @drawer = recount.counted
  @recounts.push(recount)
}

spec fn can_exchange(drawer: Cash, taken: Cash, given: Cash) -> Bool {
  every piece: Piece {
    given.count(piece) <= drawer.count(piece) + taken.count(piece)
  }
}

fn exchanged(drawer: Cash, taken: Cash, given: Cash) -> Cash {
  filled = drawer.plus(taken)
  if not filled.holds(given) { fail Refusal.not_in_drawer }
  filled.minus(given)
}
