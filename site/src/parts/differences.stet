// How far a count is out, as a recount, Close and the report show it.
import locale
import ../rules/cash { Cash }
import ../rules/closing { day_cents_over }
import ../rules/comparing { cents_over, kinds_that_differ }
import ../rules/shift { Shift }
import ../rules/turns { turns }
import ./paper { Figure }
import ./words { verdict }

pub view Stamp(cents_over: Int) {
  <p class="verdict" class.balanced={cents_over == 0}>{verdict(cents_over)}</p>
}

// The whole day's figures. The kinds to count again go by what the till holds, even so.
pub view Reconciliation(shift: Shift, counted: Cash) {
  <b><Figure label="Expected" cents={shift.expected_cents()}/></b>
  <b><Figure label="Counted" cents={counted.cents()}/></b>
  <b><Figure label="Difference" cents={day_cents_over(shift, counted)}/></b>
  <KindsThatDiffer held={shift.drawer} counted={counted} wording={:expected}/>
}

// While `is_uncounted`, the closing gets no difference, which would be the whole drawer.
pub view Turns(shift: Shift, counted: Cash, is_uncounted: Bool = false) {
  if shift.recounts.is_empty() { return }
  <h3>"Counts"</h3>
  for i, turn in turns(shift, counted) key i {
    title = if turn.recounted_at is some(at) {
      "Recount at {locale.moment_time(at)}"
    } else {
      "Closing"
    }
    label = if turn.volunteer.is_empty() { title } else { "{turn.volunteer} · {title}" }
    <div class="turn">
      if is_uncounted and turn.recounted_at is none {
        <p class="aside">"{label}: not counted yet"</p>
      } else {
        <Figure label={label} cents={cents_over(turn.held, turn.counted)}/>
        <KindsThatDiffer held={turn.held} counted={turn.counted}/>
      }
    </div>
  }
}

// The day's figures say "counted 5, expected 6", and a single count says "counted 5 against 6".
pub table Wording | link: Str    | class: Literal {
  expected        | ", expected" | "mismatch"
  against         | " against"   | "differs"
}

pub view KindsThatDiffer(held: Cash, counted: Cash, wording: Wording = :against) {
  for piece in kinds_that_differ(held, counted) {
    <small class="aside {wording.class}">
      "{piece.plural}: counted {counted.count(piece)}{wording.link} {held.count(piece)}"
    </small>
  }
}
