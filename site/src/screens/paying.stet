// Taking payment: the money that's handed over, a card, and the change.
import editing { Draft }
import icons { Icon }
import ../parts/drawer { Holdings }
import ../parts/entries { is_mistyped }
import ../parts/paper { Figure, Paper }
import ../parts/pieces { Stack, Token }
import ../parts/words { Dollars, sale_name }
import ../rules/cash { Cash, Piece }
import ../rules/sale { Sale }
import ../state/checkout
import ../state/till
import ./change_due { ChangeDue }

type CardAmount = Dollars where 0 <= it.units <= 9_999_999

pub view Paying(id: Size, sale: Sale, drawer: Cash) {
  var typed = if checkout.tender.card is :fixed(cents) {
    Draft.of(CardAmount(Dollars.units(cents)))
  } else {
    Draft<CardAmount>.blank()
  }

  live objection: Text? = if is_mistyped(@typed.value(), @typed.text()) {
    "Enter a card amount from 0 to 99,999.99, such as 2.50."
  } else {
    none
  }

  live total = sale.total()
  live filled = drawer.plus(checkout.tender.handed)
  live outcome = checkout.tender.outcome(@total, drawer, till.odd_money)
  live change: Cash? = if @outcome is :ready(cash) { cash } else { none }

  <div class="work">
    <h1 class="prompt">"Tap the money that's handed over"</h1>
    <MoneyPad typed={edit @typed}/>
    <div class="wide-only"><Holdings cash={@filled} lit={@change else Cash.empty()}/></div>
  </div>
  <Paper title={sale_name(id, sale)} objection={@objection}>
    <Figure label="Total" cents={@total} is_total={true}/>
    <Offered total={@total}/>
    <ChangeDue outcome={@outcome} drawer={drawer}/>
    view buttons() {
      <button on.click={checkout.cancel()}><Icon name={icons.arrow_left}/>"Cancel payment"</button>
      <button
        class="primary"
        disabled={@change is none or @objection is not none}
        on.click={checkout.complete(id, sale, @change else return)}
      >
        "Complete sale"
      </button>
    }
  </Paper>
}

view MoneyPad(edit typed: Draft<CardAmount>) {
  live is_card_for_rest = checkout.tender.card is :rest

  fn toggle_card() {
    @typed = Draft<CardAmount>.blank()
    checkout.set_card(if @is_card_for_rest { :unused } else { :rest })
  }

  fn fix_card() {
    checkout.set_card(
      if @typed.value() is some(amount) { :fixed(u32(amount.units)) } else { :unused }
    )
  }

  <div class="pad" data-steady>
    <div class="bills">
      for piece in Piece.all if not piece.is_coin() { <MoneyKey piece={piece}/> }
      <button class="plain bank-card" aria-pressed={@is_card_for_rest} on.click={toggle_card()}>
        <Icon name={icons.credit_card}/>
        if checkout.tender.handed.is_empty() { "Card" } else { "Rest on card" }
      </button>
    </div>
    <div class="coins">
      for piece in Piece.all if piece.is_coin() { <MoneyKey piece={piece}/> }
      <label>
        "Or part on card"
        <input
          inputmode="decimal"
          placeholder="0.00"
          aria-invalid={is_mistyped(@typed.value(), @typed.text())}
          value={edit @typed}
          on.input={fix_card()}
        />
      </label>
    </div>
  </div>
}

view MoneyKey(piece: Piece) {
  <button
    class="plain"
    aria-label={piece.singular}
    on.click={checkout.hand_over(Cash.of([(piece, 1)]))}
  >
    <Token piece={piece}/>
  </button>
}

view Offered(total: Int) {
  live handed = checkout.tender.handed
  live on_card = checkout.tender.on_card(total)

  if not @handed.is_empty() {
    <div class="handed">
      <Figure label="Cash" cents={@handed.cents()}/>
      for piece in @handed.pieces() {
        <button
          class="plain"
          aria-label="Hand back a {piece.singular}"
          on.click={checkout.hand_back(piece)}
        >
          <Stack piece={piece} count={@handed.count(piece)}/>
          <Icon name={icons.circle_minus}/>
        </button>
      }
    </div>
  }
  if @on_card > 0 { <Figure label="Charge the card" cents={@on_card}/> }
}
