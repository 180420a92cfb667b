// Keys stay where they are while they're tapped. A group of keys asks for that with `data-steady`.
// These are all the things that could move them, and what stops each:
// - The till roll below them gets shorter, or a scroll bar comes in: SteadyPage, here.
// - A sale's buttons come up over them: EmptyFooter, here.
// - A warning comes or goes above them: pause.stet.
// - A label near them changes, and wraps differently. Those rules go by the words, so they're kept
//   with them, in screens/opening.css and screens/paying.css.
// - "Clear the count" comes above them: Close always draws it.
// shield.stet has the one guard of another kind, which is against a double tap on advice.
import browser
import ./pause

// The page stays long enough to be scrolled this far, in pixels. Otherwise the browser would scroll
// back as it got shorter, so as not to show past its end.
var held_scroll = 0.0

task listen_for_taps {
  // It listens on the way down, so as to measure before the tap has changed anything.
  document.on_click(event => note_tap(event.target?.as<Element>() else return), capture: true)
}

// Other buttons let the page go back to its own length, except those on the paper, which are tapped
// repeatedly too.
fn note_tap(target: Element) {
  if target.closest("[data-steady]") is not none {
    @held_scroll = window.scroll_y.ceil()
    pause.note_key_tap()
  } else if target.closest("button") is not none and target.closest(".paper") is none {
    @held_scroll = 0.0
    pause.end_tapping()
  }
}

// The page's outermost element.
pub view SteadyPage(children: view(), ...div) {
  <div class="steady" style.--held-scroll="{@held_scroll}px" ...>children()</div>
}

// On a narrow screen, a sale's buttons come up at its first tap. Until then this covers any keys
// that they would. It goes between the keys and a paper that has no buttons.
pub view EmptyFooter() {
  <div class="empty-footer"></div>
}
