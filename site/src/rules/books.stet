// What the till saves at each tap, and how it goes from one day to the next.
import json { Json }
import ./cash { Cash, Piece }
import ./change { OddMoney }
import ./closing { Closing }
import ./shift { Refusal, Shift, keeps_payments, keeps_record }

pub type Stage = unused | open(Shift) | closed(Closing)

pub type Books {
  pub readonly stage: Stage = :unused,
  // An opening or closing count that's under way, so that a reload doesn't lose it.
  pub readonly count: Cash = Cash.empty(),
  // What the till held at that count's first entry. It's none for an opening count, and for one
  // that was saved before this was kept. It means nothing while the count is empty.
  pub readonly held_at_first_entry: Cash? = none,
  // Closed days from before this one, which stay here until they're known to be filed.
  pub readonly earlier: List<Closing> = [],
  pub readonly odd_money: OddMoney = :given,
}
  // Nothing but `release` drops or changes a closed day.
  claim every method except [release] { (old self).closed_days().is_prefix_of(@closed_days()) }

  // Nothing drops the day that's open, or swaps it for one that lacks any of its record.
  claim every method {
    if (old self).stage is :open(was) {
      match @stage {
        :unused => false
        :open(shift) => carries_on(was, shift)
        :closed(day) => carries_on(was, day.shift)
      }
    }
  }

  // The switch stays as it's set, even through closing and the next day.
  claim every method except [set_odd_money] { @odd_money == (old self).odd_money }

  // A count begins with its first entry since it was empty, and no later step makes it look newer.
  claim every method {
    was = old self
    @count.is_empty()
      or @held_at_first_entry
        == if was.count.is_empty() { was.held() } else { was.held_at_first_entry }
  }

pub Books is Json

spec fn carries_on(before: Shift, after: Shift) -> Bool {
  after.opening == before.opening
    and before.moves.is_prefix_of(after.moves)
    and before.recounts.is_prefix_of(after.recounts)
    and keeps_record(before.sales, after.sales)
    and keeps_payments(before.sales, after.sales)
}

pub fn Books.new() -> Books { Books {} }

pub fn Books.closed_days(self) -> List<Closing> {
  // The claim above is only as good as this list.
  claim if @stage is :closed(day) { result == @earlier + [day] } else { result == @earlier }

  if @stage is :closed(day) { @earlier + [day] } else { @earlier }
}

pub fn Books.set_odd_money(edit self, odd_money: OddMoney) {
  // It moves no money, and changes no sale, count or closed day.
  claim identical(self, Books { ..old self, odd_money })

  @odd_money = odd_money
}

fn Books.held(self) -> Cash? {
  claim if @stage is :open(shift) { result == shift.drawer } else { result is none }

  if @stage is :open(shift) { shift.drawer } else { none }
}

pub fn Books.set_count(edit self, piece: Piece, number: u32) {
  var count = copy @count
  count.set(piece, number)
  @replace_count(count)
}

pub fn Books.replace_count(edit self, cash: Cash) {
  if @count.is_empty() { @held_at_first_entry = @held() }
  @count = cash
}

// Whether the closing count's difference may only be money that has moved since it was begun.
pub fn Books.is_count_stale(self) -> Bool {
  claim result
    == (@stage is :open(shift)
      and @held_at_first_entry is some(then)
      and not @count.is_empty()
      and (any piece: Piece { shift.drawer.count(piece) != then.count(piece) })
      and (any piece: Piece { shift.drawer.count(piece) != @count.count(piece) }))

  (some(then), some(now)) = (@held_at_first_entry, @held()) else return false
  not @count.is_empty() and now != then and now != @count
}

// `seen` is the count that the volunteer agreed to lose. Another tab may have changed it since.
pub fn Books.clear_count(edit self, seen: Cash) {
  if @count != seen { fail Refusal.day_changed }
  @count = Cash.empty()
}

// Does nothing if a day is open already, as it is when another tab got there first.
pub fn Books.open(edit self, volunteer: Str, at: Moment) {
  claim if old @stage is :open(_) {
    identical(self, old self)
  } else {
    @stage == :open(Shift(at, volunteer, old @count)) and @count.is_empty()
  }

  if @stage is :open(_) { return }
  @earlier = @closed_days()
  @stage = :open(Shift(at, volunteer, @count))
  @count = Cash.empty()
}

pub fn Books.change_shift(edit self, change: pure fn(edit Shift) fails Refusal) {
  claim if old @stage is not :open(_) { fails and identical(self, old self) }

  // Not even a recount touches a half-finished closing count.
  claim @count == old @count

  if edit @stage is :open(shift) { change(edit shift) } else { fail Refusal.closed }
}

// `seen` and `counted` are what the volunteer agreed to. Another tab may have changed them since.
pub fn Books.close(edit self, seen: Shift, counted: Cash, at: Moment) {
  claim succeeds == old (@stage == :open(seen) and @count == counted)
  claim if fails {
    identical(self, old self)
  } else {
    @stage == :closed(Closing(seen, counted, at))
  }

  if @stage != :open(seen) or @count != counted { fail Refusal.day_changed }
  @stage = :closed(Closing(seen, counted, at))
  @count = Cash.empty()
}

// Lets go of the earlier days that are among those filed, and of no others.
pub fn Books.release(edit self, filed: [Closing]) {
  claim every day in old @earlier { @earlier.has(day) != filed.has(day) }
  claim identical(self, Books { ..old self, earlier: @earlier })

  @earlier.retain(day => not filed.has(day))
}
