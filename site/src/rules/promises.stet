// What the till shows is what it then does. These make the same calls as the screens, and are here
// to be proved: the page never runs them.
import ./advice { advise, could_replace }
import ./books { Books }
import ./cash { Cash, Piece }
import ./change { OddMoney }
import ./comparing { cents_over }
import ./refund { plan_refund }
import ./sale { Payment }
import ./shift { Recount, Shift }
import ./tender { Tender }
import ./totals { Totals }

// The change that's shown is accepted, is the change on the record, and is what leaves the drawer.
pub fn shown_change_is_given(
  before: Shift,
  id: Size,
  tender: Tender,
  odd_money: OddMoney,
  at: Moment,
) -> Bool {
  require before.is_unfinished(id) and before.sales[id].total() > 0
  claim succeeds and result

  total = before.sales[id].total()
  :ready(change) = tender.outcome(total, before.drawer, odd_money) else return true
  var after = copy before
  after.pay(id, tender.payment(total, change, at))

  :paid(paid) = after.sales[id].status else return false
  paid.taken == tender.handed
    and paid.given == change
    and paid.card == tender.on_card(total)
    and paid.donated == tender.gift
    and after.drawer == before.drawer.plus(tender.handed).minus(change)
}

// The same goes for a refund, whenever it's confirmed.
pub fn shown_refund_is_given(before: Shift, id: Size, odd_money: OddMoney, at: Moment) -> Bool {
  claim succeeds and result

  some(:paid(paid)) = before.sales.get(id)?.status else return true
  plan = plan_refund(paid, before.drawer, odd_money) else return true
  refund = Payment { ..plan, at }
  var after = copy before
  after.refund(id, refund)

  after.sales[id].status == :refunded(paid, refund)
    and after.drawer == before.drawer.plus(plan.taken).minus(plan.given)
}

// Undoing a payment straight after it always works, and leaves the drawer, the sale's lines and
// the day's totals as they were before it.
pub fn undoing_puts_all_back(before: Shift, id: Size, payment: Payment, at: Moment) -> Bool {
  claim succeeds and result

  var after = copy before
  after.pay(id, payment) catch _ { return true }
  after.undo_payment(id, at)

  after.drawer == before.drawer
    and after.sales[id].lines == before.sales[id].lines
    and after.expected_cents() == before.expected_cents()
    and Totals.of(after) == Totals.of(before)
}

// A mistake isn't put right twice: once a recount covers a payment, it can't be undone, whatever
// the clock says.
pub fn recount_covers_every_payment(before: Shift, recount: Recount, id: Size, at: Moment) -> Bool {
  claim result

  var after = copy before
  after.recount(recount) catch _ { return true }
  after.undo_payment(id, at) catch _ { return true }
  false
}

// The amount that the till gives advice on, if it does.
fn owed_for_advice(tender: Tender, total: Int, drawer: Cash, odd_money: OddMoney) -> Int? {
  match tender.outcome(total, drawer, odd_money) {
    :ready(change) if change.cents() > 0 => change.cents()
    :no_change(cents) => cents
    else => none
  }
}

// A customer who follows the advice gets the change that they were told, in no more pieces.
pub fn advised_change_is_made(
  tender: Tender,
  total: Int,
  drawer: Cash,
  odd_money: OddMoney,
) -> Bool {
  require tender.gift == 0
  claim result

  owed = owed_for_advice(tender, total, drawer, odd_money) else return true
  told = advise(drawer, tender.handed, owed, odd_money) else return true
  more = Tender { handed: copy told.paying, card: tender.card }
  outcome = more.outcome(total, drawer, odd_money)
  prove drawer.plus(more.handed).holds(told.change)
  :ready(change) = outcome else return false
  prove change.cents() == told.change.cents()
  prove if change.is_ordinary() { could_replace(change, drawer, told) }
  change.cents() == told.change.cents() and change.size() <= told.change.size()
}

// Advice never names as change a kind of piece that the customer would be paying with.
pub fn own_money_is_not_change(
  drawer: Cash,
  handed: Cash,
  owed: Int,
  odd_money: OddMoney,
  piece: Piece,
) -> Bool {
  claim result

  told = advise(drawer, handed, owed, odd_money) else return true
  told.paying.count(piece) == 0 or told.change.count(piece) == 0
}

// A volunteer who counted the drawer right is never told that it's out, after a late customer,
// without being warned. Nor are they warned before that customer.
pub fn late_customer_is_noticed(before: Books, id: Size, payment: Payment) -> Bool {
  require before.count.is_empty()
  claim result

  :open(counted) = before.stage else return true
  if counted.drawer.is_empty() { return true }
  var books = copy before
  books.replace_count(counted.drawer)
  if books.is_count_stale() { return false }

  books.change_shift((edit shift) => shift.pay(id, payment)) catch _ { return true }
  :open(later) = books.stage else return false
  books.is_count_stale() or cents_over(later.drawer, books.count) == 0
}
