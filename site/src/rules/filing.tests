import ./cash { Cash }
import ./shift { Shift }

fn day_of(volunteer: Str) -> Closing {
  Closing(Shift(Moment.epoch() + 1s, volunteer, Cash.empty()), Cash.empty(), Moment.epoch() + 2s)
}

test "a day is filed once, even if an earlier release gave it another key" {
  var filed = Map<Text, Closing>()
  filed["1000"] = day_of("Ana")
  all = with_days(filed, [day_of("Ana"), day_of("Bo"), day_of("Cy"), day_of("Bo")])
  expect all.map((key, day) => "{key} {day.shift.volunteer}")
    == ["1000 Ana", "1000-2000 Bo", "1000-2000+ Cy"]
}
