// Putting money in or taking it out, with no sale.
import locale
import unicode
import ../parts/counter { CountField }
import ../parts/entries { Counts, objection_to_counts }
import ../parts/moves { Moves }
import ../parts/paper { Figure, Paper }
import ../parts/pieces { Pile }
import ../parts/words { too_few }
import ../rules/shift { Shift }
import ../state/till
import ./drawer_work { DrawerWork }
import ./recounting { LastRecount }

// A move that's half entered outlasts a visit to another screen, but not the day.
var typed_in = Counts {}
var typed_out = Counts {}
var note = ""

live going_in = @typed_in.cash()
pub live coming_out = @typed_out.cash()

live objection =
  objection_to_counts(mistyped_on(@typed_in, "put in") + mistyped_on(@typed_out, "take out"))

// Only one side's fields are in view, so the message says which side it means.
fn mistyped_on(typed: Counts, side: Str) -> List<Text> {
  names = typed.mistyped()
  if names.is_empty() { [] } else { ["{locale.list(names)} to {side}"] }
}

fn clear() { (@typed_in, @typed_out, @note) = (Counts {}, Counts {}, "") }

task clear_once_closed {
  run while till.stage is not :open(_)

  clear()
}

// `children` is drawn beside the heading.
pub view MovingCash(shift: Shift, is_taking_out: Bool, children: view()) {
  live filled = shift.drawer.plus(@going_in)
  live lacking = @filled.lacking(@coming_out)
  live is_blank = @going_in.is_empty() and @coming_out.is_empty()

  fn record() {
    if till.move_cash(@going_in, @coming_out, unicode.trim(@note)) { clear() }
  }

  <DrawerWork
    title="Move money without a sale"
    hint="Top up coins, or pay for supplies. To break a bill, use both sides."
    held={shift.drawer}
    cash={@filled}
    lit={@coming_out}
  >
    view jobs() { children() }
    view field(piece) {
      if is_taking_out {
        <CountField piece={piece} typed={edit @typed_out}/>
      } else {
        <CountField piece={piece} typed={edit @typed_in}/>
      }
    }
  </DrawerWork>
  <Paper title="No sale" objection={@objection}>
    <Figure label="Going in" cents={@going_in.cents()} is_total={true}/>
    <Pile cash={@going_in}/>
    <Figure label="Coming out" cents={@coming_out.cents()} is_total={true}/>
    <Pile cash={@coming_out}/>
    if not @lacking.is_empty() {
      <p class="problem" role="alert">{too_few(@lacking)}</p>
    }
    <label>"What's it for? (optional)" <input maxlength="40" value={edit @note}/></label>
    if shift.recounts.last() is some(recount) { <LastRecount recount={recount}/> }
    <Moves moves={shift.moves}/>
    view buttons() {
      <button
        class="primary"
        disabled={@is_blank or not @lacking.is_empty() or @objection is not none}
        on.click={record()}
      >
        "Record it"
      </button>
    }
  </Paper>
}
