// Works out a refund from what the drawer holds now.
import ./advice { nothing_helps, suggest }
import ./cash { Cash }
import ./change { OddMoney, choose_change, is_as_good }
import ./sale { Payment }

// The customer is only asked for coins if the drawer can't make the refund without them.
pub fn plan_refund(paid: Payment, drawer: Cash, odd_money: OddMoney) -> Payment? {
  claim if result is some(refund) { refund.reverses(paid) and drawer.holds(refund.given) }
  claim every cash: Cash {
    if drawer.holds(cash) and cash.cents() == paid.taken.cents() - paid.given.cents() {
      result is some(refund)
        and refund.taken.cents() == 0
        and is_as_good(refund.given, cash, odd_money)
    }
  }

  // Nobody is refused a refund that a few coins from their pocket would make possible.
  claim if result is none {
    nothing_helps(drawer, paid.taken.cents() - paid.given.cents(), none)
  }

  owed = paid.taken.cents() - paid.given.cents()
  (taken, given) = if choose_change(drawer, owed, odd_money) is some(change) {
    (Cash.empty(), change)
  } else {
    suggestion = try suggest(drawer, Cash.empty(), owed, odd_money)
    (suggestion.extra, suggestion.change)
  }

  Payment { at: paid.at, taken, given, card: -paid.card, donated: -paid.donated }
}
