// The change to give, with advice on making it easier.
import icons { Icon }
import ../parts/paper { Figure }
import ../parts/pieces { Pile }
import ../parts/words { dollars, listed }
import ../rules/advice { advise, nearest_below }
import ../rules/cash { Cash }
import ../rules/tender { Outcome }
import ../state/checkout
import ../state/till
import ../taps/shield

// `drawer` doesn't include the money that's been handed over.
pub view ChangeDue(outcome: Outcome, drawer: Cash) {
  <div class="due" role="status">
    match outcome {
      :still_owes(cents) => <Figure label="Still to pay" cents={cents} is_total={true}/>
      :card_too_large => <p class="problem">"The card can't be charged more than the total."</p>
      :no_change(owed) => <NoChange drawer={drawer} owed={owed}/>
      :ready(change) => <Change drawer={drawer} change={change}/>
    }
  </div>
}

view Change(drawer: Cash, change: Cash) {
  <Figure label="Change" cents={change.cents()} is_total={true}/>
  <Pile cash={change}/>
  if checkout.tender.gift > 0 {
    <Donated/>
  } else if not change.is_empty() {
    <Advice drawer={drawer} owed={change.cents()}/>
    <KeepTheChange owed={change.cents()}/>
  }
}

view KeepTheChange(owed: Int) {
  <button disabled={shield.is_up} on.click={checkout.set_gift(owed)}>
    <Icon name={icons.heart}/>"“Keep the change”"
  </button>
}

view NoChange(drawer: Cash, owed: Int) {
  <p class="problem">"The drawer can't make {dollars(owed)} in change."</p>

  // Each way out would replace a donation, so its figures are only right when there's none.
  if checkout.tender.gift > 0 { <Donated/> } else { <WaysOut drawer={drawer} owed={owed}/> }
}

view Donated() {
  <Figure label="Donated" cents={checkout.tender.gift}/>
  <button on.click={checkout.set_gift(0)}>"Undo the donation"</button>
}

view WaysOut(drawer: Cash, owed: Int) {
  <Advice drawer={drawer} owed={owed}/>
  <p class="aside">"You can hand their money back, and take other money or a card."</p>
  if nearest_below(drawer.plus(checkout.tender.handed), owed) is some(nearest) {
    gift = owed - nearest.cents()
    <button on.click={checkout.set_gift(gift)}>
      <Icon name={icons.heart}/>"They'll donate {dollars(gift)}"
    </button>
  }
  <KeepTheChange owed={owed}/>
}

fn follow(told: advice.Advice, tap: PointerEvent) {
  if shield.is_up { return }
  checkout.follow(told)
  shield.raise(tap)
}

view Advice(drawer: Cash, owed: Int) {
  if advise(drawer, checkout.tender.handed, owed, till.odd_money) is some(told) {
    is_swap = not told.handed_back.is_empty()
    instead = if is_swap { " instead of their {listed(told.handed_back)}" } else { "" }
    <div class="advice">
      <p>
        <strong>"Ask for {listed(told.extra)}{instead}. "</strong>
        if told.change.is_empty() {
          "There would be no change."
        } else {
          "Their change would be {dollars(told.change.cents())}, in {told.change.size().with_noun("piece", "pieces")}."
        }
      </p>
      <button on.click={follow(told, event)}>
        if is_swap { "Swap it" } else { "Add it" }
      </button>
    </div>
  }
}
