// Every day that's been closed. They're kept apart from the till, which is saved at each tap.
import storage
import ../rules/closing { Closing }
import ./till

live filed = storage.records<Closing>("days")

pub fn key_of(day: Closing) -> Text { "{day.shift.opened_at.ms()}" }

// The till holds on to a closed day until the next one opens, so an interrupted save is tried
// again.
live unfiled: List<Closing> = if till.stage is :closed(day) and not @filed.all.has(key_of(day)) {
  [day]
} else {
  []
}

pub live days = @filed.all.values() + @unfiled
pub live has_failed = @filed.has_failed or @filed.is_unavailable

task file_closed_day {
  run while not @filed.is_loading and not @unfiled.is_empty()

  for day in copy @unfiled { @filed.set(key_of(day), day) }
}
