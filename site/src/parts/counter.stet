// The drawer with a field under each compartment, for the opening and the closing count.
import ../rules/cash { Piece }
import ../state/till
import ./drawer { Drawer }

const largest_count = 9999

type Count = Int where 0 <= it <= largest_count, "Enter a count from 0 to 9,999."

pub view Counter() {
  <Drawer cash={till.count} is_large={true}>
    view under(piece) {
      <CountField
        piece={piece}
        count={till.count.count(piece)}
        on.count={till.set_count(piece, value)}
      />
    }
  </Drawer>
}

pub view CountField(piece: Piece, count: u32, on.count: u32) {
  var typed: Count? = none

  // A zero is left blank, so that there's nothing to delete before typing.
  task follow_count {
    restart on count

    if (@typed else 0) != count {
      @typed = if count == 0 { none } else { Count.of(Int(count)) }
    }
  }

  <input
    inputmode="numeric"
    placeholder="0"
    aria-label="Number of {piece.plural}"
    value={edit @typed}
    on.input={on.count(u32(@typed else 0))}
  />

  // These are for fingers. Tab skips them, and goes straight to the next count.
  <div class="stepper">
    <button
      tabindex="-1"
      aria-label="One {piece.singular} fewer"
      disabled={count == 0}
      on.click={on.count(count - 1)}
    >
      "−"
    </button>
    <button
      tabindex="-1"
      aria-label="One {piece.singular} more"
      disabled={count >= largest_count}
      on.click={on.count(count + 1)}
    >
      "+"
    </button>
  </div>
}
