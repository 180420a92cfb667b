// Every day that's been closed. They're kept apart from the till, which is saved at each tap.
import storage
import ../rules/closing { Closing }
import ../rules/filing { is_filed, with_days }
import ./retrying { retry_delay }
import ./till

// `all` has a day as soon as it's set, even if saving it fails. Only `is_saved` says it's on disk.
live filed = storage.records<Closing>("days")

live unfiled = till.closed_days.filter(day => not is_filed(@filed.all, day))
live safely_filed = till.earlier_days.filter(day => @filed.is_saved and is_filed(@filed.all, day))

pub live days = with_days(@filed.all, @unfiled)
pub live has_failed = @filed.has_failed or @filed.is_unavailable
pub live is_unavailable = @filed.is_unavailable
pub live unreadable_count = @filed.unreadable.size

task file_closed_days {
  run while not @filed.is_loading and not @unfiled.is_empty()

  for key, day in copy @days {
    if not @filed.all.has(key) { file(key, day) }
  }
}

action file(take key: Text, take day: Closing) {
  overlap if running

  loop {
    @filed.set(key, copy day)
    await sleep(retry_delay)
    if @filed.is_saved { return }
  }
}

task release_filed_days {
  run while not @safely_filed.is_empty()

  till.release(copy @safely_filed)
}
