// One sale from the journal, and refunding it.
import icons { Icon }
import locale
import widgets/dialog
import ../parts/lines { Lines }
import ../parts/paper { Figure, Paper }
import ../parts/pieces { Pile }
import ../parts/words { dollars, listed, sale_name }
import ../rules/cash { Cash }
import ../rules/refund { plan_refund }
import ../rules/sale { Payment, Sale }
import ../state/till
import ./undoing { UndoButton }

pub view Receipt(id: Size, sale: Sale, drawer: Cash) {
  // The sale as it was when "Refund" was tapped.
  var refunding: Sale? = none

  <Paper title={sale_name(id, sale)}>
    <Lines lines={sale.lines}/>
    <Figure label="Total" cents={sale.total()} is_total={true}/>
    for i, undone in sale.undone key i {
      <Money title="Paid" payment={undone.payment} undone_at={undone.at}/>
    }
    if sale.status is :paid(payment) | :refunded(payment, _) {
      <Money title="Paid" payment={payment}/>
    }
    if sale.status is :refunded(_, returned) { <Money title="Refunded" payment={returned}/> }
    view buttons() {
      <button on.click={Window.print()}><Icon name={icons.printer}/>"Print"</button>
      <UndoButton id={id} sale={sale}/>
      if sale.status is :paid(_) {
        <button on.click={@refunding = sale}><Icon name={icons.undo_2}/>"Refund"</button>
      }
    }
  </Paper>
  if @refunding == sale and sale.status is :paid(payment) {
    <RefundDialog id={id} sale={sale} paid={payment} drawer={drawer} on.close={@refunding = none}/>
  }
}

view Money(title: Str, payment: Payment, undone_at: Moment? = none) {
  <h3>"{title} at {locale.moment_time(payment.at)}"</h3>
  if undone_at is some(at) { <p class="problem">"Undone at {locale.moment_time(at)}"</p> }
  if not payment.taken.is_empty() {
    <Figure label="Taken" cents={payment.taken.cents()}/>
    <Pile cash={payment.taken}/>
  }
  if not payment.given.is_empty() {
    <Figure label="Given back" cents={payment.given.cents()}/>
    <Pile cash={payment.given}/>
  }
  if payment.card != 0 { <Figure label="Card" cents={payment.card}/> }
  if payment.donated != 0 { <Figure label="Donated" cents={payment.donated}/> }
}

view RefundDialog(id: Size, sale: Sale, paid: Payment, drawer: Cash, on.close) {
  live plan = plan_refund(paid, drawer, till.odd_money)

  <dialog.Dialog aria-label="Refund this sale" on.close={on.close()}>
    <form on.submit={till.refund(id, sale, @plan else return)}>
      <h2>"Refund this sale"</h2>
      if @plan is some(plan) {
        if not plan.taken.is_empty() { <p>"First ask for {listed(plan.taken)}."</p> }
        if not plan.given.is_empty() {
          <p>"Give back {dollars(plan.given.cents())} in cash."</p>
          <Pile cash={plan.given}/>
        }
        if paid.card > 0 { <p>"Put {dollars(paid.card)} back on their card."</p> }
        <small>"Its lines will stay on the record as voided."</small>
      } else {
        <p>
          "The drawer can't make {dollars(paid.taken.cents() - paid.given.cents())}. Put some change in on the Drawer screen first."
        </p>
      }
      <footer>
        <button type="button" on.click={on.close()}>"Cancel"</button>
        <button class="danger" disabled={@plan is none}>"Refund it"</button>
      </footer>
    </form>
  </dialog.Dialog>
}
