// Keys stay where they are while they're tapped. Where the till roll is below them, a tap can make
// it shorter, and the browser would then scroll back so as not to show past the end of the page.
import browser

// Taps on keys are taken to have stopped after this long without one.
const pause = 2s

// The page stays long enough to be scrolled this far, in pixels.
pub var held_scroll = 0.0

// While this is true, nothing may come or go above the keys.
pub live is_tapping = wait_for_pause.running

action wait_for_pause() {
  restart if running

  await sleep(pause)
}

task listen_for_taps {
  // It listens on the way down, so as to measure before the tap has changed anything.
  document.on_click(event => note_tap(event.target?.as<Element>() else return), capture: true)
}

// A group of keys is marked `data-steady`. Other buttons let the page go back to its own length,
// except those on the paper, which are tapped repeatedly too.
fn note_tap(target: Element) {
  if target.closest("[data-steady]") is not none {
    @held_scroll = window.scroll_y.ceil()
    wait_for_pause()
  } else if target.closest("button") is not none and target.closest(".paper") is none {
    @held_scroll = 0.0
    wait_for_pause.stop()
  }
}
