// Taps on a spot of the screen, which land on whatever has come to be there.
import test_tabs { BoundingBox, BrowserTab, css, wait }
import ./steps { open_sample_till }

// In pixels from the window's top left corner.
pub data Spot { x: F64, y: F64 }

pub fn middle(box: BoundingBox) -> Spot {
  Spot { x: box.x + box.width / 2.0, y: box.y + box.height / 2.0 }
}

pub fn open_sized(size: (Int, Int)) -> BrowserTab {
  tab = open_sample_till()
  tab.resize(size.0, size.1)
  tab
}

pub fn tap_spot(tab: BrowserTab, spot: Spot) {
  page = tab.bounding_box(css("html"))
  tab.finger_down(css("html"), spot.x, spot.y - page.y)
  tab.finger_up()
}

// Every tap is where the target was before the first.
pub fn tap_repeatedly(tab: BrowserTab, target: Str, times: Int, gap: Duration) {
  spot = middle(tab.bounding_box(target))
  for _ in 0..times {
    tap_spot(tab, spot)
    wait(gap)
  }
}

// This one uses a mouse. Its second click is where the target was before the first.
pub fn click_twice(tab: BrowserTab, target: Str, gap: Duration) {
  spot = middle(tab.bounding_box(target))
  tab.click(target)
  wait(gap)
  tab.point_at(css("html"), spot.x, spot.y - tab.bounding_box(css("html")).y)
  tab.pointer_down()
  tab.pointer_up()
}

// A swipe that's longer than any page goes to its end.
pub fn swipe_to_bottom(tab: BrowserTab) { tab.scroll_by(css("html"), 0.0, 100_000.0) }
