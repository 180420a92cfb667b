fn stocked() -> Cash {
  Cash.of([(:penny, 9), (:nickel, 9), (:dime, 9), (:quarter, 9), (:one, 9), (:five, 9)])
}

test "the handfuls are every choice of one to four pocket pieces, smallest first" {
  expect [1, 2, 3, 4].map(size => handfuls.count(cash => cash.size() == size)) == [5, 15, 35, 70]
  expect handfuls == handfuls.sorted_by(cash => cash.size()) and handfuls.size == 125
  expect handfuls[..5].map(cash => cash.cents()) == [1, 5, 10, 25, 100]
}

test "a quarter turns $4.75 into one bill" {
  expect suggest(stocked(), 475)
    == Suggestion { extra: Cash.of([(:quarter, 1)]), change: Cash.of([(:five, 1)]) }
}

test "a nickel makes change possible when there are only dimes" {
  expect suggest(Cash.of([(:dime, 5)]), 15)
    == Suggestion { extra: Cash.of([(:nickel, 1)]), change: Cash.of([(:dime, 2)]) }
}

test "several coins are asked for if one won't do" {
  expect suggest(Cash.of([(:one, 1)]), 65)?.extra == Cash.of([(:quarter, 1), (:dime, 1)])
}

test "nothing is asked for when the change is already easy" {
  expect suggest(stocked(), each(0, 20, 25, 200, 500)) is none
}

test "nothing is asked for when it couldn't help" {
  expect suggest(Cash.of([(:twenty, 1)]), 1200) is none
}

test "the nearest amount below is less than a dollar short" {
  expect nearest_below(Cash.of([(:dime, 9)]), 75) == Cash.of([(:dime, 7)])
  expect nearest_below(Cash.of([(:one, 1)]), 199) == Cash.of([(:one, 1)])
  expect nearest_below(Cash.of([(:one, 1)]), 200) is none
}

test "no more of a kind is handed back than was handed over" {
  advice = advise(Cash.of([(:five, 3)]), Cash.of([(:twenty, 1), (:five, 1)]), 1400)
  expect advice == Advice {
    extra: Cash.of([(:one, 1)]),
    handed_back: Cash.of([(:five, 1)]),
    paying: Cash.of([(:twenty, 1), (:one, 1)]),
    change: Cash.of([(:five, 2)]),
  }
}
