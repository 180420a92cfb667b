// Counting the drawer again in the middle of the day, and perhaps handing it over.
import locale
import unicode
import widgets/dialog
import ../parts/counter { CountField }
import ../parts/differences { KindsThatDiffer, Stamp }
import ../parts/entries { Counts, objection_to_counts }
import ../parts/paper { Figure, Paper }
import ../parts/words { dollars, verdict }
import ../rules/cash { Cash, Piece }
import ../rules/comparing { cents_over }
import ../rules/shift { Recount, Refusal }
import ../state/till
import ./drawer_work { DrawerWork }

// A day is known by its opening time.
data Start { opened_at: Moment, held: Cash }

// A recount that's under way outlasts a visit to another screen, but not the day.
var begun_from: Start? = none
var typed = Counts {}
var successor = ""
var has_started_over = false

pub live is_under_way = @begun_from is not none

live till_now: Start? = if till.stage is :open(shift) {
  Start { opened_at: shift.opened_at, held: shift.drawer }
} else {
  none
}

pub fn begin_or_resume() {
  if not @is_under_way { begin(@till_now else return) }
}

fn begin(take start: Start) {
  for piece in Piece.all { @typed.set(piece, start.held.count(piece)) }
  @begun_from = start
}

fn finish() {
  (@begun_from, @successor, @has_started_over) = (none, "", false)
}

task start_over_if_interrupted {
  run while @is_under_way and @begun_from != @till_now

  record.stop()
  if @till_now is some(start) and start.opened_at == @begun_from?.opened_at {
    begin(start)
    @has_started_over = true
  } else {
    finish()
  }
}

action record(take start: Start, take counted: Cash, take name: Text) {
  skip if running

  found =
    "{verdict(cents_over(start.held, counted))}. The till will hold {dollars(counted.cents())}."
  handover = if name.is_empty() { "The same volunteer stays on." } else { "{name} takes over." }
  if await dialog.confirm(
    "Record this recount?",
    detail: "{found} {handover} A recount can't be changed, and no payment before it can be undone.",
    accept: "Record it",
    decline: "Not yet",
  ) {
    if till.recount(start.opened_at, start.held, counted, name) { finish() }
  }
}

// `children` is drawn beside the heading.
pub view Recounting(held: Cash, children: view()) {
  live counted = @typed.cash()
  live objection = objection_to_counts(@typed.mistyped())

  <DrawerWork
    title="Recount the drawer"
    hint="Correct any counts. Leave out money from an unfinished payment."
    held={held}
    cash={@counted}
  >
    view jobs() { children() }
    view notice() {
      if @has_started_over {
        <p class="alert warning" role="alert">{Refusal.drawer_changed.message}</p>
      }
    }
    view field(piece) { <CountField piece={piece} typed={edit @typed}/> }
  </DrawerWork>
  <Paper title="This recount" objection={@objection}>
    <label>"Who's taking over? (optional)" <input maxlength="40" value={edit @successor}/></label>
    <Stamp cents_over={cents_over(held, @counted)}/>
    <b><Figure label="The till holds" cents={held.cents()}/></b>
    <b><Figure label="Counted" cents={@counted.cents()}/></b>
    <b><Figure label="Difference" cents={cents_over(held, @counted)}/></b>
    <KindsThatDiffer held={held} counted={@counted}/>
    view buttons() {
      <button
        class="primary"
        disabled={@objection is not none}
        on.click={record(@begun_from else return, @counted, unicode.trim(@successor))}
      >
        "Record recount"
      </button>
    }
  </Paper>
}

pub view LastRecount(recount: Recount) {
  <p class="aside">
    "Recounted at {locale.moment_time(recount.at)}: {verdict(cents_over(recount.held, recount.counted))}"
  </p>
}
