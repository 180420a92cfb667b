// The start of the day, when the drawer is counted.
import unicode
import ../parts/counter { ClearCount, Counter }
import ../parts/entries { Counts, objection_to_counts }
import ../parts/paper { Figure, Paper }
import ../parts/words { counted, dollars }
import ../rules/cash { Cash }
import ../state/archive
import ../state/till

const sample_float: Cash = Cash.of([
  (:ten, 2), (:five, 6), (:one, 25), (:quarter, 40), (:dime, 30), (:nickel, 30), (:penny, 50),
])

// It outlasts a visit to another screen, but not the opening.
var volunteer = ""

task clear_once_open {
  run while till.stage is :open(_)

  @volunteer = ""
}

pub view Opening() {
  var typed = Counts {}

  live objection = objection_to_counts(@typed.mistyped())

  fn start_from(cash: Cash) {
    @typed = Counts {}
    till.replace_count(cash)
  }

  <div class="work">
    <header>
      <hgroup>
        <h1>"Count the drawer to start the day"</h1>
        <p>"Enter how many of each bill and coin there are. Change is made from just these."</p>
      </hgroup>
      if not till.count.is_empty() {
        <ClearCount typed={edit @typed}/>
      } else if till.stage is :closed(last) and not last.counted.is_empty() {
        <button on.click={start_from(last.counted)}>"Start from the last count"</button>
      } else {
        <button on.click={start_from(sample_float)}>"Try a sample drawer"</button>
      }
    </header>
    <Counter typed={edit @typed}/>
  </div>
  <Paper title="Opening count" objection={@objection}>
    if archive.has_failed and till.stage is :closed(_) {
      <p class="problem">
        "This browser couldn't file the last report. The till will keep trying, but print it to be safe."
      </p>
    }
    if till.count.is_empty() {
      <p class="aside">
        "Nothing is counted yet. With an empty drawer, you can only take cards and exact money."
      </p>
    }
    for piece in till.count.pieces() {
      count = Int(till.count.count(piece))
      <Figure label={counted(piece, count)} cents={count * piece.cents}/>
    }
    <div class="sum"><Figure label="Total" cents={till.count.cents()} is_total={true}/></div>
    <label>"Who's on the till? (optional)" <input maxlength="40" value={edit @volunteer}/></label>
    view buttons() {
      <button
        class="primary"
        disabled={@objection is not none}
        on.click={till.open(unicode.trim(@volunteer))}
      >
        "Open with {dollars(till.count.cents())}"
      </button>
    }
  </Paper>
}
