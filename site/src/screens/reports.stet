// The closing reports of every day so far.
import fields
import locale
import extra/data_table
import ../parts/paper { Paper }
import ../parts/report { Report, overlap_mark }
import ../parts/words { dollars, verdict, volunteer_names }
import ../rules/closing { Closing, day_cents_over }
import ../rules/filing { has_other_closing }
import ../rules/totals { Totals }
import ../state/archive
import ../state/till

pub data Row { id: Text, opened_at: Moment, volunteers: Text, sold: Int, cents_over: Int }
pub Row is fields.Fields

fn row_for(id: Str, day: Closing) -> Row {
  Row {
    id,
    opened_at: day.shift.opened_at,
    volunteers: volunteer_names(day.shift),
    sold: Totals.of(day.shift).sold,
    cents_over: day_cents_over(day.shift, day.counted),
  }
}

pub view Reports() {
  var chosen: Text? = none

  // The day that's just been closed may not have the latest time, if the clock has ever been wrong.
  live shown = archive.days.keys().max_by(id => {
    day = archive.days[id]
    (@chosen == id, till.stage is :closed(last) and last == day, day.closed_at)
  })

  live rows = archive.days.map((id, day) => row_for(id, day))
  live columns = [
    data_table.column("opened_at", "Day"),
    data_table.column("volunteers", "On the till", cell_class: "wrap"),
    data_table.column("sold", "Sales"),
    data_table.column("cents_over", "Drawer"),
  ]
  live table = data_table.table(@rows, row => row.id, @columns, default_sort: "-opened_at")

  <div class="work">
    <h1>"Closed days"</h1>
    if archive.is_unavailable {
      <p class="alert danger" role="alert">
        "This browser won't open the filed reports, so some days may be missing here."
      </p>
    } else if archive.unreadable_count > 0 {
      <p class="alert danger" role="alert">
        "This list leaves out {archive.unreadable_count.with_noun("report", "reports")} that can't be read."
      </p>
    }
    <div class="ledger">
      <data_table.Table table={@table} label="Closed days" empty="No day has been closed yet.">
        view cell(row, field) {
          match field {
            "opened_at" => {
              <button
                class="link row-link"
                aria-current={if @shown == row.id { "true" }}
                on.click={
                  @chosen = row.id
                  Window.scroll_into_view("paper")
                }
              >
                {locale.date_time(row.opened_at)}
              </button>
              if has_other_closing(archive.days, row.id) {
                <div><span class="badge warning">{overlap_mark}</span></div>
              }
            }
            "sold" => "{dollars(row.sold)}"
            "cents_over" => "{verdict(row.cents_over)}"
            else => "{@table.cell_text(row, field)}"
          }
        }
      </data_table.Table>
      <data_table.Footer table={@table}/>
    </div>
  </div>
  if @shown is some(id) {
    <Report
      key={id}
      day={archive.days[id]}
      has_other_closing={has_other_closing(archive.days, id)}
    />
  } else {
    <Paper title="Closing report">
      <p class="aside">"A report is printed here when the till is closed."</p>
    </Paper>
  }
}
