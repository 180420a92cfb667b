// The report that's printed at closing.
import icons { Icon }
import locale
import ../rules/closing { Closing, day_cents_over }
import ../rules/sale { Sale }
import ../rules/shift { Shift }
import ../rules/totals { Totals, items_sold, voided_lines }
import ./differences { Reconciliation, Stamp, Turns }
import ./moves { Moves }
import ./paper { Figure, Paper }
import ./words { volunteer_names }

pub const overlap_mark = "Closed more than once"

pub view Report(day: Closing, has_other_closing: Bool) {
  live totals = Totals.of(day.shift)
  live names = volunteer_names(day.shift)

  <Paper title="Closing report">
    if has_other_closing {
      <p class="overlap">
        <strong>"{overlap_mark} "</strong>
        "Its sales overlap another report's, and shouldn't be added to them."
      </p>
    }
    <p class="aside">"Opened {locale.date_time(day.shift.opened_at)}"</p>
    <p class="aside">"Closed {locale.date_time(day.closed_at)}"</p>
    if not @names.is_empty() {
      <p class="aside">"On the till: {@names}"</p>
    }
    <Stamp cents_over={day_cents_over(day.shift, day.counted)}/>
    <Sales shift={day.shift} totals={@totals}/>
    <Voids shift={day.shift}/>
    <UndonePayments sales={day.shift.sales}/>
    <Moves moves={day.shift.moves}/>
    <h3>"Cash"</h3>
    <Figure label="Opening count" cents={day.shift.opening.cents()}/>
    <Figure label="+ Taken" cents={@totals.taken}/>
    <Figure label="− Given back" cents={@totals.given}/>
    if @totals.put_in > 0 { <Figure label="+ Put in" cents={@totals.put_in}/> }
    if @totals.taken_out > 0 { <Figure label="− Taken out" cents={@totals.taken_out}/> }
    <Reconciliation shift={day.shift} counted={day.counted}/>
    <Turns shift={day.shift} counted={day.counted}/>
    view buttons() {
      <button on.click={Window.print()}><Icon name={icons.printer}/>"Print the report"</button>
    }
  </Paper>
}

view Sales(shift: Shift, totals: Totals) {
  <h3>"Sales"</h3>
  for item in items_sold(shift) key (item.name, item.price) {
    <Figure label="{item.quantity} × {item.name}" cents={item.cents()}/>
  }
  <Figure label="Total sales" cents={totals.sold} is_total={true}/>
  if totals.donated != 0 { <Figure label="Donations" cents={totals.donated}/> }
  <Figure label="By cash" cents={totals.taken - totals.given}/>
  <Figure label="By card" cents={totals.card}/>
}

view Voids(shift: Shift) {
  live lines = voided_lines(shift)

  <h3>"Voided lines"</h3>
  for line in @lines key (line.sale_id, line.position) {
    <div>
      <Figure label={line.name} cents={line.price}/>
      <small class="aside">
        "Sale {line.sale_id + 1} · {line.void.reason.label} · {locale.moment_time(line.void.at)}"
      </small>
    </div>
  }
  if @lines.is_empty() {
    <p class="aside">"Nothing was voided."</p>
  } else {
    <b><Figure label="Total voided" cents={@lines.sum(line => line.price)}/></b>
  }
}

view UndonePayments(sales: [Sale]) {
  if sales.any(sale => not sale.undone.is_empty()) { <h3>"Undone payments"</h3> }
  for id, sale in sales key id {
    for i, undone in sale.undone key i {
      <div class="undone">
        <Figure label="Sale {id + 1}" cents={undone.payment.amount()}/>
        <small class="aside">"Undone at {locale.moment_time(undone.at)}"</small>
      </div>
    }
  }
}
