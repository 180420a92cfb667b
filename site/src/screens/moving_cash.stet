// Putting money in or taking it out, with no sale.
import locale
import unicode
import ../parts/counter { CountField }
import ../parts/drawer { Drawer }
import ../parts/paper { Figure, Paper }
import ../parts/pieces { Pile }
import ../parts/report { Moves }
import ../rules/cash { Cash, Piece }
import ../rules/shift { Shift }
import ../state/till

// A move that's half entered outlasts a visit to another screen, but not the day.
var going_in = Cash.empty()
var coming_out = Cash.empty()
var note = ""

fn clear() {
  (@going_in, @coming_out, @note) = (Cash.empty(), Cash.empty(), "")
}

task clear_once_closed {
  run while till.stage is not :open(_)

  clear()
}

pub view MovingCash(shift: Shift) {
  var is_taking_out = not @coming_out.is_empty()

  live filled = shift.drawer.plus(@going_in)
  live lacking =
    @coming_out.pieces().filter(piece => @coming_out.count(piece) > @filled.count(piece))
  live is_blank = @going_in.is_empty() and @coming_out.is_empty()

  fn record() {
    if till.move_cash(@going_in, @coming_out, unicode.trim(@note)) { clear() }
  }

  <div class="work">
    <header>
      <hgroup>
        <h1>"Move money without a sale"</h1>
        <p>"Top up coins, or pay for supplies. To break a bill, use both sides."</p>
      </hgroup>
      <div class="segmented">
        <button aria-pressed={not @is_taking_out} on.click={@is_taking_out = false}>
          "Put in"
        </button>
        <button aria-pressed={@is_taking_out} on.click={@is_taking_out = true}>"Take out"</button>
      </div>
    </header>
    <Drawer cash={@filled} lit={@coming_out} is_large={true}>
      view under(piece) {
        <small>"Holds " <b class="held">"{shift.drawer.count(piece)}"</b></small>
        if @is_taking_out {
          <CountField
            piece={piece}
            count={@coming_out.count(piece)}
            on.count={@coming_out.set(piece, value)}
          />
        } else {
          <CountField
            piece={piece}
            count={@going_in.count(piece)}
            on.count={@going_in.set(piece, value)}
          />
        }
      }
    </Drawer>
  </div>
  <Paper title="No sale">
    <Figure label="Going in" cents={@going_in.cents()} is_total={true}/>
    <Pile cash={@going_in}/>
    <Figure label="Coming out" cents={@coming_out.cents()} is_total={true}/>
    <Pile cash={@coming_out}/>
    if not @lacking.is_empty() {
      <p class="problem" role="alert">
        "The drawer has too few {locale.list(@lacking.map(piece => "{piece.plural}"))}."
      </p>
    }
    <label>"What's it for? (optional)" <input maxlength="40" value={edit @note}/></label>
    <Moves moves={shift.moves}/>
    view buttons() {
      <button class="primary" disabled={@is_blank or not @lacking.is_empty()} on.click={record()}>
        "Record it"
      </button>
    }
  </Paper>
}
