// Setting a sale aside while the next customer is served.
import unicode
import widgets/dialog
import ../parts/words { dollars, sale_name, summary }
import ../rules/sale { Sale }
import ../rules/shift { Shift }
import ../state/till

pub view ParkedSales(shift: Shift) {
  live parked = shift.parked()

  if not @parked.is_empty() {
    <section class="rail" aria-label="Parked sales">
      <h2>"Parked"</h2>
      for id in @parked {
        sale = shift.sales[id]
        <button
          class="plain slip"
          aria-label="Resume {sale_name(id, sale)}"
          on.click={till.resume(id, sale)}
        >
          <strong>"{sale_name(id, sale)} "</strong>
          <span>
            "{dollars(sale.total())} {summary(sale.lines.filter(line => line.void is none))}"
          </span>
        </button>
      }
    </section>
  }
}

pub view ParkDialog(id: Size, sale: Sale, on.close) {
  var typed: Text = sale.label

  fn park() {
    till.park(id, sale, unicode.trim(@typed))
    on.close()
  }

  <dialog.Dialog aria-label="Park this sale" on.close={on.close()}>
    <form on.submit={park()}>
      <h2>"Park this sale"</h2>
      <label>
        "Whose is it? (optional)" <input maxlength="24" placeholder="Red cap" value={edit @typed}/>
      </label>
      <footer>
        <button type="button" on.click={on.close()}>"Cancel"</button>
        <button class="primary">"Park it"</button>
      </footer>
    </form>
  </dialog.Dialog>
}
