import ../support/samples { noon }

// The clock goes back an hour before each recount.
fn handed_over(opener: Str, successors: [Str]) -> Shift {
  var shift = Shift(noon, opener, Cash.empty())
  for i, successor in successors {
    counted = Cash.of([(:dime, u32(i))])
    shift.recount(Recount { at: noon - 1h * i, held: shift.drawer, counted, successor })
  }

  shift
}

test "turns are in the order recorded, each with whoever was on the till up to its count" {
  shift = handed_over("", ["Bo", "", "Cy"])
  expect turns(shift, Cash.empty())
      .map(turn => "{turn.volunteer}:{cents_over(turn.held, turn.counted)}")
    == [":0", "Bo:10", "Bo:10", "Cy:-20"]
}

test "a volunteer who comes back is named again, and one who stays on isn't" {
  expect volunteers(handed_over("Ana", ["Ana", "Bo", "", "Bo", "Ana"])) == ["Ana", "Bo", "Ana"]
  expect volunteers(handed_over("", ["", "Bo"])) == ["Bo"]
  expect volunteers(handed_over("", [])).is_empty()
}
