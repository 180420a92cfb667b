// Numbers as they're typed. A Draft keeps text that doesn't read, which tells a slip from a blank.
import editing { Draft }
import locale
import ../rules/cash { Cash, Piece, kinds }

pub const largest_count = 9999

pub type Count = Int where 0 <= it <= largest_count

// It takes a Draft's value and text, since a function can't take a Draft of just any type.
pub fn is_mistyped<T>(value: T?, text: Str) -> Bool { value is none and not text.is_blank() }

// The fields of one count, in the order of Piece.
pub data Counts { entries: List<Draft<Count>> = List.filled(kinds, Draft<Count>.blank()) }

pub fn Counts.is_mistyped(self, piece: Piece) -> Bool {
  entry = @entries[Int(piece)]
  is_mistyped(entry.value(), entry.text())
}

// The names of the fields that are mistyped, in the order of the drawer.
pub fn Counts.mistyped(self) -> List<Text> {
  Piece.all.reversed().filter(piece => @is_mistyped(piece)).map(piece => "{piece.plural}")
}

// What's been counted so far. It leaves out what's mistyped, so check for that before recording it.
pub fn Counts.cash(self) -> Cash {
  Cash { counts: @entries.map(entry => u32(entry.value() else 0)) }
}

// A zero is left blank, so that there's nothing to delete before typing.
pub fn Counts.set(edit self, piece: Piece, count: u32) {
  editing.enter(edit @entries[Int(piece)], if count == 0 { "" } else { "{count}" })
}

pub fn objection_to_counts(mistyped: [Text]) -> Text? {
  if mistyped.is_empty() { return none }
  "Enter a whole number from 0 to {largest_count.with_commas()} for the {locale.list(mistyped)}."
}
