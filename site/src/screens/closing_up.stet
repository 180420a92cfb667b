// The end of the day, when the drawer is counted again.
import widgets/dialog
import ../parts/counter { ClearCount, Counter }
import ../parts/differences { Reconciliation, Stamp, Turns }
import ../parts/entries { Counts, objection_to_counts }
import ../parts/paper { Figure, Paper }
import ../parts/words { verdict }
import ../rules/cash { Cash }
import ../rules/closing { day_cents_over }
import ../rules/shift { Shift }
import ../state/screen
import ../state/till

const stale_warning = "The drawer has changed since this count was begun. Count it again."

action close(take shift: Shift, take counted: Cash) {
  skip if running

  warning = if till.is_count_stale { "{stale_warning} " } else { "" }
  detail =
    "{verdict(day_cents_over(shift, counted))}. {warning}A day that's closed can't be changed."
  if await dialog.confirm(
    "Close the till?",
    detail: detail,
    accept: "Close it",
    decline: "Not yet",
  ) {
    if till.close(shift, counted) { screen.show(:reports) }
  }
}

pub view ClosingUp(shift: Shift) {
  var typed = Counts {}

  live objection = objection_to_counts(@typed.mistyped())
  live unpaid = shift.sales.count(sale => sale.is_unfinished())

  <div class="work">
    <header>
      <hgroup>
        <h1>"Count the drawer to close"</h1>
        <p>"Enter what's really there. Any difference goes on the report."</p>
      </hgroup>
      // It's there even while nothing is counted, so as not to move the keys (taps/steady.stet).
      <ClearCount typed={edit @typed}/>
    </header>
    <Counter typed={edit @typed}/>
  </div>
  <Paper title="Closing count" objection={@objection}>
    if @unpaid > 0 {
      <p class="problem">"Closing will void {@unpaid.with_noun("unpaid sale", "unpaid sales")}."</p>
    }
    if till.is_count_stale { <p class="problem" role="alert">{stale_warning}</p> }
    if till.count.is_empty() {
      <b><Figure label="Expected" cents={shift.expected_cents()}/></b>
      <p class="aside">"Nothing is counted yet."</p>
    } else {
      <Stamp cents_over={day_cents_over(shift, till.count)}/>
      <Reconciliation shift={shift} counted={till.count}/>
    }
    <Turns
      shift={shift}
      counted={till.count}
      is_uncounted={till.count.is_empty() and not shift.drawer.is_empty()}
    />
    view buttons() {
      <button class="primary" disabled={@objection is not none} on.click={close(shift, till.count)}>
        "Close the till"
      </button>
    }
  </Paper>
}
