// What the page tests read from the screen, and from storage.
import test_tabs { BrowserTab, css }
import ../rules/cash { Piece }

// What the message by the main button says, or "" if there's none.
pub fn objection(tab: BrowserTab) -> Text { tab.texts(css("aside footer [role=alert]")).join("") }

pub fn figures(tab: BrowserTab) -> List<Text> { tab.texts(css(".figure")) }

pub fn readout(tab: BrowserTab) -> Text { tab.texts(css(".readout")).join("") }

pub fn lines(tab: BrowserTab) -> List<Text> { tab.texts(css(".line")) }

// The counts under the drawer, from the $100 bills down to the pennies. A 0 is left out.
pub fn holdings(tab: BrowserTab) -> List<(Piece, Int)> {
  (pieces, counts) = (Piece.all.reversed(), tab.texts(css(".held")))
  expect counts.size == pieces.size
  held = List.filled_by(pieces.size, at => (pieces[at], number_in(counts[at])))
  held.filter(((_, count)) => count != 0)
}

// The stacks of loose money inside `within`, in the order that they're shown.
pub fn pile(tab: BrowserTab, within: Str = ".pile") -> List<(Piece, Int)> {
  shown = tab.texts(css("{within} .counted"))

  // A dollar coin and a $1 bill have the same face, so a stack is known by its class as well.
  var unplaced = List<(Piece, Int)>()
  for piece in Piece.all.reversed() {
    if not shown.any(stack => stack.starts_with("{piece.face} ")) { continue }
    for times in tab.texts(css("{within} .counted .money-{piece.name} + b")) {
      unplaced.push((piece, number_in(times.replace("×", ""))))
    }
  }

  shown.map(stack => {
    at = unplaced.find_where(((piece, count)) => stack == "{piece.face} ×{count}")
    unplaced.remove(at else panic("{stack} isn't drawn as a piece with that face"))
  })
}

fn number_in(text: Str) -> Int { text.to_int() else panic("{text} isn't a count") }

pub fn advice(tab: BrowserTab) -> Text { tab.texts(css(".advice p")).join("") }

pub fn saved_till(tab: BrowserTab) -> Text {
  tab.stored(:unsent, "till") else panic("nothing was saved")
}
