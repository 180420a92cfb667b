// The money that was moved without a sale, as Drawer and the report list it.
import locale
import ../rules/shift { Move }
import ./paper { Figure }
import ./words { dollars }

pub view Moves(moves: [Move]) {
  if not moves.is_empty() { <h3>"Moved without a sale"</h3> }
  for i, move in moves key i {
    <Figure
      label="{locale.moment_time(move.at)} {move.note}"
      cents={move.taken.cents() - move.given.cents()}
    />
    <small class="aside">
      "{dollars(move.taken.cents())} in, {dollars(move.given.cents())} out"
    </small>
  }
}
