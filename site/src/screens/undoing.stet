// Taking a payment back, so that its sale can be paid for afresh.
import icons { Icon }
import widgets/dialog
import ../parts/pieces { Pile }
import ../parts/words { dollars, listed, sale_name, too_few }
import ../rules/cash { Cash }
import ../rules/sale { Payment, Sale }
import ../rules/shift { Refusal, Shift }
import ../state/screen
import ../state/till

// `sale` is as it was when its button was shown.
data Request { id: Size, sale: Sale, paid: Payment }

// Another tab can take the button away, so the dialog doesn't depend on it, and stays to say why.
var request: Request? = none

task drop_once_closed {
  run while till.stage is not :open(_)

  @request = none
}

pub view UndoButton(id: Size, sale: Sale) {
  if sale.status is :paid(paid) {
    <button on.click={@request = Request { id, sale, paid }}>
      <Icon name={icons.rotate_ccw}/>"Undo payment"
    </button>
  }
}

fn objection_to(request: Request, shift: Shift) -> Text? {
  if shift.sales.get(request.id) != request.sale { return Refusal.sale_changed.message }
  _ = shift.payment_to_undo(request.id) catch refusal {
    if refusal is not :not_in_drawer { return refusal.message }
    return too_few(shift.drawer.plus(request.paid.given).lacking(request.paid.taken))
  }

  none
}

fn undo(asked: Request) {
  if till.undo_payment(asked.id, asked.sale) {
    @request = none
    screen.show(:selling)
  }
}

pub view UndoDialog(shift: Shift) {
  if @request is some(asked) {
    objection = objection_to(asked, shift)
    <dialog.Dialog aria-label="Undo this payment" on.close={@request = none}>
      <form on.submit={undo(asked)}>
        if objection is some(reason) {
          <h2>"This payment can't be undone"</h2>
          <p role="alert">{reason}</p>
        } else {
          <h2>"Undo this payment?"</h2>
          <Pieces label="Leaving the drawer" cash={asked.paid.taken}/>
          <Pieces label="Coming back" cash={asked.paid.given}/>
          if asked.paid.card > 0 { <p>"Cancel {dollars(asked.paid.card)} on the card."</p> }
          <small>"{sale_name(asked.id, asked.sale)} will go back on the counter, unpaid."</small>
        }
        <footer>
          <button type="button" on.click={@request = none}>"Cancel"</button>
          <button class="danger" disabled={objection is not none}>"Undo it"</button>
        </footer>
      </form>
    </dialog.Dialog>
  }
}

view Pieces(label: Str, cash: Cash) {
  if not cash.is_empty() {
    <p>"{label}: {listed(cash)}."</p>
    <Pile cash={cash}/>
  }
}
