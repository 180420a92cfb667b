import ../support/samples { pile_of }

fn stocked() -> Cash {
  Cash.of([(:penny, 9), (:nickel, 9), (:dime, 9), (:quarter, 9), (:one, 9), (:five, 9)])
}

fn suggest_from(drawer: Cash, owed: Int, odd_money: OddMoney = :given) -> Suggestion? {
  suggest(drawer, Cash.empty(), owed, odd_money)
}

test "the handfuls are every choice of one to four pocket pieces, smallest first" {
  expect [1, 2, 3, 4].map(size => handfuls.count(cash => cash.size() == size)) == [5, 15, 35, 70]
  expect handfuls == handfuls.sorted_by(cash => cash.size()) and handfuls.size == 125
  expect handfuls[..5].map(cash => cash.cents()) == [1, 5, 10, 25, 100]
}

test "a quarter turns $4.75 into one bill" {
  expect suggest_from(stocked(), 475)
    == Suggestion { extra: Cash.of([(:quarter, 1)]), change: Cash.of([(:five, 1)]) }
}

test "a nickel makes change possible when there are only dimes" {
  expect suggest_from(Cash.of([(:dime, 5)]), 15)
    == Suggestion { extra: Cash.of([(:nickel, 1)]), change: Cash.of([(:dime, 2)]) }
}

test "several coins are asked for if one won't do" {
  expect suggest_from(Cash.of([(:one, 1)]), 65)?.extra == Cash.of([(:quarter, 1), (:dime, 1)])
}

test "nothing is asked for when the change is already easy" {
  expect suggest_from(stocked(), each(0, 20, 25, 200, 500)) is none
}

test "nothing is asked for when it couldn't help" {
  expect suggest_from(Cash.of([(:twenty, 1)]), 1200) is none
}

test "the nearest amount below is less than a dollar short" {
  expect nearest_below(Cash.of([(:dime, 9)]), 75) == Cash.of([(:dime, 7)])
  expect nearest_below(Cash.of([(:one, 1)]), 199) == Cash.of([(:one, 1)])
  expect nearest_below(Cash.of([(:one, 1)]), 200) is none
}

test "no more of a kind is handed back than was handed over" {
  advice = advise(Cash.of([(:five, 3)]), Cash.of([(:twenty, 1), (:five, 1)]), 1400, :given)
  expect advice == Advice {
    extra: Cash.of([(:one, 1)]),
    handed_back: Cash.of([(:five, 1)]),
    paying: Cash.of([(:twenty, 1), (:one, 1)]),
    change: Cash.of([(:five, 2)]),
  }
}

test "a coin isn't asked for so that odd money can be given, while it's kept" {
  drawer = Cash.of([(:half_dollar, 1), (:dime, 4)])
  expect suggest_from(drawer, 40)?.change == pile_of([:half_dollar])
  expect suggest_from(drawer, 40, :kept) is none
}

test "it is if there'd otherwise be no change, unless more coins would do without it" {
  expect suggest_from(pile_of([:half_dollar]), 45, :kept)
    == Suggestion { extra: pile_of([:nickel]), change: pile_of([:half_dollar]) }
  expect suggest_from(pile_of([:half_dollar, :one]), 45, :kept)
    == Suggestion { extra: pile_of([:quarter, :quarter, :nickel]), change: pile_of([:one]) }
}

test "change that needs odd money gets advice only if that saves pieces" {
  expect suggest_from(pile_of([:half_dollar, :one]), 50, :kept) is none
  expect suggest_from(Cash.of([(:dollar_coin, 1), (:half_dollar, 1), (:dime, 4)]), 90, :kept)
    == Suggestion { extra: pile_of([:dime]), change: pile_of([:dollar_coin]) }
}

test "a half dollar isn't promised where the till would then give dimes" {
  (drawer, handed) = (Cash.of([(:half_dollar, 1), (:dime, 5)]), pile_of([:two, :two]))
  expect advise(drawer, handed, 249, :given)?.change == pile_of([:half_dollar])
  expect advise(drawer, handed, 249, :kept) == Advice {
    extra: pile_of([:penny]),
    handed_back: pile_of([:two]),
    paying: pile_of([:two, :penny]),
    change: Cash.of([(:dime, 5)]),
  }
}

test "nor where the extra coin would itself let the other kinds make the change" {
  drawer = Cash.of([(:one, 1), (:half_dollar, 1), (:nickel, 2), (:penny, 5)])
  handed = pile_of([:twenty, :dollar_coin, :half_dollar, :dime])
  told = advise(drawer, handed, 275, :given) else panic("a quarter helps")
  expect told.change == pile_of([:one, :half_dollar])
  expect choose_change(drawer.plus(told.paying), 150, :kept)?.size() == 10
  expect advise(drawer, handed, 275, :kept) is none
}

// Mostly coins, so that the change is often awkward.
type Float = List<u8> where it.size <= 14
type Pocket = List<u8> where it.size <= 3

fn small_money(numbers: [u8]) -> Cash { pile_of(numbers.map(n => Piece.all[n % 8])) }

test "while odd money is kept, advice agrees with trying every handful" (
  float: Float,
  pocket: Pocket,
  cents: u8,
  is_round: Bool,
) {
  (drawer, handed) = (small_money(float), small_money(pocket))
  filled = drawer.plus(handed)
  owed = if is_round { 5 * (Int(cents) % 60 + 1) } else { Int(cents) + 1 }
  plain = choose_change(filled, owed, :kept)
  could_help = handfuls.any(extra => {
    ways = [filled.ordinary(), drawer.ordinary().plus(handed), filled].filter_map(
      source => make_change(source.plus(extra), owed + extra.cents())
    )
    change = ways.first() else return false
    usual = plain else return true
    extra.size() + change.size() < usual.size()
  })

  if advise(drawer, handed, owed, :kept) is some(told) {
    expect choose_change(drawer.plus(told.paying), told.change.cents(), :kept) is some(change)
      and change.size() <= told.change.size()
  } else {
    expect not could_help
  }
}
