// What a customer has offered so far, and whether that pays for their sale.
import ./cash { Cash }
import ./change { OddMoney, choose_change, is_as_good }
import ./sale { Cents, Payment }

// With `rest`, the card covers whatever the cash doesn't.
pub type Card = unused | rest | fixed(u32)

// `gift` is how much of their change the customer has told us to keep.
pub data Tender { handed: Cash = Cash.empty(), card: Card = :unused, gift: u32 = 0 }

pub type Outcome = still_owes(Int) | card_too_large | no_change(Int) | ready(change: Cash)

pub fn Tender.on_card(self, total: Int) -> Int {
  claim if @card is :unused { result == 0 }
  claim if @card is :fixed(cents) { result == cents }

  // "Rest on card" leaves nothing to pay, and never charges the card while change is due.
  claim if @card is :rest {
    result >= 0
      and result + @handed.cents() >= total
      and (result == 0 or result + @handed.cents() == total)
  }

  match @card {
    :unused => 0
    :rest => max(total - @handed.cents(), 0)
    :fixed(cents) => cents
  }
}

pub fn Tender.outcome(self, total: Int, drawer: Cash, odd_money: OddMoney) -> Outcome {
  spec owed = @handed.cents() + @on_card(total) - total - @gift

  claim if result is :ready(change) {
    drawer.plus(@handed).holds(change) and change.cents() == owed
  }

  claim every change: Cash {
    if @on_card(total) <= total and drawer.plus(@handed).holds(change) and change.cents() == owed {
      result is :ready(shown) and is_as_good(shown, change, odd_money)
    }
  }

  claim (result is :card_too_large) == (@on_card(total) > total)
  claim if result is :still_owes(cents) { cents > 0 and cents == -owed }
  claim if result is :no_change(cents) { cents > 0 and cents == owed }

  filled = drawer.plus(@handed)
  if @on_card(total) > total { return :card_too_large }
  back = @handed.cents() + @on_card(total) - total - @gift
  if back < 0 { return :still_owes(-back) }
  :ready(choose_change(filled, back, odd_money) else return :no_change(back))
}

pub fn Tender.payment(self, total: Int, change: Cash, at: Moment) -> Payment {
  card: Cents = @on_card(total)
  Payment { at, taken: @handed, given: change, card, donated: @gift }
}
