// The till as it's saved in this browser. Every tab shares it.
import storage
import widgets/toasts
import ../rules/books { Books }
import ../rules/cash { Cash, Piece }
import ../rules/change { OddMoney }
import ../rules/closing { Closing }
import ../rules/sale { Payment, Price, Sale, Void }
import ../rules/shift { Move, Recount, Refusal, Shift }
import ./retrying { retry_failed_saves }

live saved = storage.slot("till", Books(), area: :unsent)
live saving = retry_failed_saves(@saved)

pub live stage = @saved.value.stage
pub live count = @saved.value.count
pub live is_count_stale = @saved.value.is_count_stale()
pub live odd_money = @saved.value.odd_money
pub live closed_days = @saved.value.closed_days()
pub live earlier_days = @saved.value.earlier
pub live is_unreadable = @saved.is_unreadable and @stage is :unused
pub live has_failed = @saving.has_failed

// Changes the newest saved books. If that's refused, this says why and returns false.
fn try_change(change: pure fn(edit Books) fails Refusal) -> Bool {
  @saved.change(change) catch refusal {
    toasts.show(refusal.message, kind: :error)
    return false
  }

  true
}

pub fn set_odd_money(choice: OddMoney) { @saved.change(it => it.set_odd_money(choice)) }

pub fn set_count(piece: Piece, number: u32) { @saved.change(it => it.set_count(piece, number)) }

pub fn replace_count(cash: Cash) { @saved.change(it => it.replace_count(cash)) }

pub fn clear_count(seen: Cash) -> Bool { try_change((edit books) => books.clear_count(seen)) }

pub fn open(volunteer: Str) {
  now = Clock.now()
  @saved.change(it => it.open(volunteer, now))
}

fn change_shift(change: pure fn(edit Shift, Moment) fails Refusal) -> ignorable Bool {
  now = Clock.now()
  try_change((edit books) => books.change_shift((edit shift) => change(edit shift, now)))
}

// `seen` is the sale that was on the screen. Another tab may since have changed it, or begun a new
// day in which its id is someone else's.
fn change_sale(
  id: Size,
  seen: Sale,
  change: pure fn(edit Shift, Moment) fails Refusal,
) -> ignorable Bool {
  change_shift((edit shift, now) => {
    if shift.sales.get(id) != seen { fail Refusal.sale_changed }
    change(edit shift, now)
  })
}

pub fn ring_up(name: Str, price: Price) {
  change_shift((edit shift, now) => shift.ring_up(name, price, now))
}

pub fn void_line(id: Size, seen: Sale, position: Size) {
  change_sale(id, seen, (edit shift, now) => shift.void_line(id, position, now))
}

pub fn void_sale(id: Size, seen: Sale) {
  change_sale(id, seen, (edit shift, now) => {
    shift.void_sale(id, Void { at: now, reason: :canceled })
  })
}

pub fn park(id: Size, seen: Sale, label: Str) {
  change_sale(id, seen, (edit shift, _) => shift.park(id, label))
}

pub fn resume(id: Size, seen: Sale) { change_sale(id, seen, (edit shift, _) => shift.resume(id)) }

pub fn pay(id: Size, seen: Sale, payment: Payment) -> Bool {
  change_sale(id, seen, (edit shift, _) => shift.pay(id, payment))
}

pub fn undo_payment(id: Size, seen: Sale) -> Bool {
  change_sale(id, seen, (edit shift, now) => shift.undo_payment(id, now))
}

pub fn move_cash(taken: Cash, given: Cash, note: Str) -> Bool {
  change_shift((edit shift, now) => shift.move_cash(Move { at: now, taken, given, note }))
}

// `opened_at` and `held` are the day and the drawer that the recount began from.
pub fn recount(opened_at: Moment, held: Cash, counted: Cash, successor: Str) -> Bool {
  change_shift((edit shift, now) => {
    if shift.opened_at != opened_at { fail Refusal.day_changed }
    shift.recount(Recount { at: now, held, counted, successor })
  })
}

pub fn refund(id: Size, seen: Sale, planned: Payment) {
  change_sale(id, seen, (edit shift, now) => shift.refund(id, Payment { ..planned, at: now }))
}

pub fn close(seen: Shift, counted: Cash) -> Bool {
  now = Clock.now()
  try_change((edit books) => books.close(seen, counted, now))
}

pub fn release(filed: [Closing]) { @saved.change(it => it.release(filed)) }
