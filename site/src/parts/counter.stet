// The drawer with a field under each compartment, for the opening and the closing count.
import widgets/dialog
import ../rules/cash { Cash, Piece }
import ../rules/comparing { kinds_that_differ }
import ../state/till
import ./drawer { Drawer }
import ./entries { Counts, largest_count }

// The count is saved, and shared by every tab. `typed` is the text of this tab's fields.
pub view Counter(edit typed: Counts) {
  task follow_count {
    restart on till.count

    for piece in kinds_that_differ(till.count, @typed.cash()) {
      @typed.set(piece, till.count.count(piece))
    }
  }

  <Drawer cash={till.count} is_large={true}>
    view under(piece) {
      <CountField piece={piece} typed={edit @typed} on.count={till.set_count(piece, value)}/>
    }
  </Drawer>
}

pub view ClearCount(edit typed: Counts) {
  action clear(take seen: Cash) {
    skip if running

    if await dialog.confirm(
      "Clear the count?",
      detail: "Every bill and coin goes back to none.",
      accept: "Clear it",
      decline: "Keep it",
      is_destructive: true,
    ) {
      if till.clear_count(seen) { @typed = Counts {} }
    }
  }

  <button disabled={till.count.is_empty()} on.click={clear(till.count)}>"Clear the count"</button>
}

pub view CountField(piece: Piece, edit typed: Counts, on.count: u32) {
  live count = @typed.cash().count(piece)

  fn step_to(number: u32) {
    @typed.set(piece, number)
    on.count(number)
  }

  <input
    inputmode="numeric"
    placeholder="0"
    aria-label="Number of {piece.plural}"
    aria-invalid={@typed.is_mistyped(piece)}
    value={edit @typed.entries[Int(piece)]}
    on.input={on.count(@count)}
  />

  // These are for fingers. Tab skips them, and goes straight to the next count.
  <div class="stepper">
    <button
      tabindex="-1"
      aria-label="One {piece.singular} fewer"
      disabled={@count == 0}
      on.click={step_to(@count - 1)}
    >
      "−"
    </button>
    <button
      tabindex="-1"
      aria-label="One {piece.singular} more"
      disabled={@count >= largest_count}
      on.click={step_to(@count + 1)}
    >
      "+"
    </button>
  </div>
}
