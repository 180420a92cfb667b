// A double tap on "Add it" or "Swap it" does just what one tap does.
import random
import test_tabs { BoundingBox, css, wait }
import ../rules/cash { Piece }
import ../support/fingers {
  Spot, click_twice, middle, open_sized, swipe_to_bottom, tap_repeatedly, tap_spot,
}
import ../support/readings { figures, holdings, pile, readout }
import ../support/steps { click_each, flip_odd_money, offer, open_sample_till }

with test_tabs

test "a double tap on the advice's button doesn't donate the change" {
  set_time_limit(120s)
  tab = if each(true, false) { open_sized((390, 800)) } else { open_sample_till() }
  is_swap = each(true, false)
  if is_swap {
    offer(tab, ["Apple"], ["$10 bill"])
  } else {
    offer(tab, ["Hot dog", "Cookie"], ["$5 bill"])
  }

  click_twice(tab, if is_swap { "Swap it" } else { "Add it" }, each(50ms, 500ms))
  expect figures(tab).last() == if is_swap { "Change $0.30" } else { "Change $1.00" }
}

test "the change can be donated a moment after the advice is followed" {
  tab = open_sample_till()
  offer(tab, ["Apple"], ["$10 bill", "Swap it"])
  expect tab.is_disabled("“Keep the change”")
  wait(750ms)
  expect tab.is_enabled("“Keep the change”")
  tab.click("“Keep the change”")
  expect figures(tab).last() == "Donated $0.30"
}

test "a double tap on “Add it” doesn't follow the next advice too" {
  set_time_limit(120s)
  tab = open_sized(each((1180, 820), (390, 800)))
  if each(true, false) { flip_odd_money(tab) }
  offer(tab, ["Donut"], ["$5 bill"])
  tap_repeatedly(tab, "Add it", 2, each(100ms, 250ms))
  expect figures(tab) == ["Total $1.35", "Cash $5.35", "Change $4.00"] and pile(tab) == [(:one, 4)]
  tab.click("Complete sale")
  tab.click("Drawer")
  expect readout(tab) == "In the drawer $91.35"
  expect holdings(tab)
    == [(:ten, 2), (:five, 7), (:one, 21), (:quarter, 41), (:dime, 31), (:nickel, 30), (:penny, 50)]
}

test "nor does one on “Swap it”" {
  set_time_limit(120s)
  tab = open_sized(each((1180, 820), (390, 800)))
  offer(tab, ["Lollipop"], ["$5 bill"])
  tap_repeatedly(tab, "Swap it", 2, each(100ms, 250ms))
  expect figures(tab) == ["Total $0.29", "Cash $1.00", "Change $0.71"]
  expect pile(tab, within: ".handed") == [(:one, 1)]
  expect pile(tab) == [(:quarter, 2), (:dime, 2), (:penny, 1)]
}

test "a tap a second later does follow the next advice" {
  set_time_limit(120s)
  tab = open_sized(each((1180, 820), (390, 800)))
  if each(true, false) { flip_odd_money(tab) }
  offer(tab, ["Donut"], ["$5 bill"])
  for label in ["Add it", "Swap it"] { tap_repeatedly(tab, label, 1, 1s) }
  expect figures(tab) == ["Total $1.35", "Cash $1.35", "Change $0.00"]
}

// The middle of a button, and just inside each of its corners.
fn spots_on(box: BoundingBox) -> List<Spot> {
  corners = [box.x + 4.0, box.x + box.width - 4.0].flat_map(x => {
    [Spot { x, y: box.y + 4.0 }, Spot { x, y: box.y + box.height - 4.0 }]
  })

  [middle(box)] + corners
}

// What comes under the finger depends on the sale and the window, since the page gets shorter.
test "for 0.7 seconds after any advice is followed, a tap where its button was changes nothing" {
  set_time_limit(120s)
  size = each((1180, 820), (390, 800), (360, 640), (844, 390))
  var rng = random.new(u64(size.1)), followed = 0
  tab = open_sized(size)
  names = tab.texts(css(".key strong"))
  while followed < 5 {
    keys = List.filled_by(1 + rng.below(3), _ => Piece.all[rng.below(Piece.all.size)].singular)
    offer(tab, [names[rng.below(names.size)]], keys)
    swipe_to_bottom(tab)
    if tab.is_visible(css(".advice button")) {
      followed += 1
      (button, before) = (tab.bounding_box(css(".advice button")), tab.screen())
      tap_spot(tab, middle(button))
      after_one_tap = tab.screen()
      expect after_one_tap != before
      for spot in spots_on(button) {
        wait(130ms)
        tap_spot(tab, spot)
        expect tab.screen() == after_one_tap and tab.count(css("input:focus")) == 0
      }

      wait(100ms)
    }

    click_each(tab, ["Cancel payment", "Void sale", "Void it"])
  }
}
