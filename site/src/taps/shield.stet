// The guard against a double tap, for a button that can leave anything under the finger once it's
// tapped. Only the advice's button raises it. steady.stet has the guards for keys that stay put.
import page { Rect }

const double_tap_time = 700ms

// Where in the window the button was, for a moment after it's tapped.
var covered: Rect? = none

// The shield covers just one spot, so a button that a double tap mustn't reach elsewhere asks this.
pub live is_up = raise.running

pub action raise(tap: PointerEvent) {
  skip if running

  (x, y) = (tap.client_x - tap.x, tap.client_y - tap.y)
  @covered = Rect { x, y, width: tap.width, height: tap.height }
  await sleep(double_tap_time)
  @covered = none
}

// It takes the rest of the double tap. It has to be drawn outside the paper, whose mask would cut
// it off.
pub view DoubleTapShield() {
  if @covered is some(button) {
    <div
      class="shield"
      style.left="{button.x}px"
      style.top="{button.y}px"
      style.width="{button.width}px"
      style.height="{button.height}px"
    ></div>
  }
}
