import ../support/samples { noon }

fn close_day(edit books: Books) -> Closing {
  :open(shift) = copy books.stage else panic("no day is open")
  books.close(shift, copy books.count, noon)
  :closed(day) = books.stage else panic("the day didn't close")
  day
}

test "opening twice keeps the day that's under way" {
  var books = Books()
  books.open("Ana", noon)
  books.change_shift((edit shift) => shift.ring_up("Tea", 125, noon))
  books.open("Bo", noon)
  expect books.stage is :open(shift) and shift.volunteer == "Ana" and shift.sales.size == 1
}

test "a closed day can't be changed, or closed again" {
  var books = Books()
  books.open("Ana", noon)
  day = close_day(edit books)
  expect books.change_shift((edit shift) => shift.ring_up("Tea", 125, noon)) fails Refusal.closed
  expect books.close(day.shift, day.counted, noon) fails Refusal.day_changed
}

test "closed days are held through later openings, until those very days are filed" {
  var books = Books(), days = List<Closing>()
  for volunteer in ["Ana", "Bo", "Cy"] {
    books.open(volunteer, noon)
    days.push(close_day(edit books))
  }

  expect books.closed_days() == days
  books.release([days[1]])
  expect books.closed_days() == [days[0], days[2]]
}

test "odd money is given at first, and once it's kept, it still is the next day" {
  var books = Books()
  books.open("Ana", noon)
  expect books.odd_money is :given
  books.set_odd_money(:kept)
  _ = close_day(edit books)
  books.open("Bo", noon)
  expect books.odd_money is :kept
}
