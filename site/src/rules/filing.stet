// Gives each closed day a key of its own in the archive.
import ./closing { Closing }

pub fn is_filed(filed: Map<Text, Closing>, day: Closing) -> Bool {
  filed.any((_, other) => other == day)
}

// Returns the archive as it will be once these days are in it.
pub fn with_days(filed: Map<Text, Closing>, days: [Closing]) -> Map<Text, Closing> {
  claim every day in days {
    any _, other in result { other == day }
  }

  // A report that's been filed is never replaced, whatever the clock has said.
  claim every key, day in filed { result.get(key) == day }

  var all = copy filed
  for day in days {
    if is_filed(all, day) { continue }

    // Every tab works out the same key, so two that file a day at once leave one record.
    var key = "{day.shift.opened_at.ms()}-{day.closed_at.ms()}"
    while all.has(key) { key.add("+") }
    all[key] = day
  }

  all
}

// Whether another report is of the same day as the one under `key`. A day has no id, so it's known
// by its opening time and its opening count.
pub fn has_other_closing(days: Map<Text, Closing>, key: Str) -> Bool {
  shift = days[key].shift
  days.any((other_key, other) => {
    other.shift.opened_at == shift.opened_at
      and other.shift.opening == shift.opening
      and other_key != key
  })
}
