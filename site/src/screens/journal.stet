// Every sale of the day, whatever became of it.
import fields
import locale
import extra/data_table { DataTable }
import ../parts/paper { Paper }
import ../parts/words { dollars, summary }
import ../rules/sale { Sale }
import ../rules/shift { Shift }
import ../rules/totals { Totals, voided_lines }
import ./receipt { Receipt }

// Rows are sorted by `started_at`, but show and are searched by `time`, which has no date.
pub data Row { number: Int, started_at: Moment, time: Text, items: Text, status: Text, cents: Int }
pub Row is fields.Fields

fn row_for(id: Size, sale: Sale) -> Row {
  Row {
    number: id + 1,
    started_at: sale.started_at,
    time: locale.moment_time(sale.started_at),
    items: summary(sale.lines),
    status: status_of(sale),
    cents: sale.total(),
  }
}

fn status_of(sale: Sale) -> Text {
  match sale.status {
    :unfinished => "Unpaid"
    :paid(payment) if payment.card == 0 => "Cash"
    :paid(payment) if payment.card == sale.total() => "Card"
    :paid(_) => "Cash and card"
    :refunded(_, _) => "Refunded"
    :canceled => "Voided"
  }
}

pub view Journal(shift: Shift) {
  var chosen: Size? = none

  live rows = List.filled_by(shift.sales.size, id => row_for(id, shift.sales[id]))
  live columns = [
    data_table.column("number", "Sale"),
    data_table.column("started_at", "Time", searchable: false, also_shows: ["time"]),
    data_table.column("items", "Items", sortable: false, cell_class: "wrap"),
    data_table.column("status", "Status", filter: true),
    data_table.column("cents", "Total", searchable: false),
  ]
  live table = data_table.table(@rows, row => "{row.number}", @columns, default_sort: "-number")

  <div class="work">
    <h1>"Today's sales"</h1>
    <div class="ledger">
      <SoFar shift={shift}/>
      <DataTable table={@table} label="Sales" empty="Nothing has been rung up yet.">
        view cell(row, field) {
          match field {
            "number" => <button
              class="link row-link"
              aria-label="Show sale {row.number}"
              aria-current={if @chosen == row.number - 1 { "true" }}
              on.click={
                @chosen = row.number - 1
                Window.scroll_into_view("paper")
              }
            >
              "{row.number}"
            </button>
            "started_at" => "{row.time}"
            "cents" => "{dollars(row.cents)}"
            else => "{@table.cell_text(row, field)}"
          }
        }
      </DataTable>
    </div>
  </div>
  if @chosen is some(id) and shift.sales.get(id) is some(sale) {
    <Receipt key={id} id={id} sale={sale} drawer={shift.drawer}/>
  } else {
    <Paper title="Receipt">
      <p class="aside">"Tap a sale to see it, refund it or undo its payment."</p>
    </Paper>
  }
}

view SoFar(shift: Shift) {
  live totals = Totals.of(shift)

  <dl class="stats">
    <div><dt>"Sold"</dt><dd>{dollars(@totals.sold)}</dd></div>
    <div><dt>"By card"</dt><dd>{dollars(@totals.card)}</dd></div>
    <div><dt>"Donated"</dt><dd>{dollars(@totals.donated)}</dd></div>
    <div><dt>"Voided lines"</dt><dd>"{voided_lines(shift).size}"</dd></div>
  </dl>
}
