// Stopping a friend while something is swung across her.
import test_tabs { BrowserTab, becomes_true, wait }
import ./gestures { aim_for, coach, field, kept, numbers_in, open_touch_screen, rung, stack }
import ./vector { Vector, heading }

with test_tabs

const ines_tag = Vector { x: -78.0, y: -203.0 }

// The long tube's blur trails it by over a quarter of a turn at the pace for A4.
fn is_blur_over_tag(tab: BrowserTab) -> Bool {
  hand = numbers_in(tab, ".held", "transform")
  tube = heading(numbers_in(tab, ".held .swung", "transform")[0].to_radians())
  tag = ines_tag - Vector { x: hand[0], y: hand[1] }
  tag.cross(tube) > 0.0 and tag.dot(tube) > 0.0
}

test "a tap on Ines's tag through the blur stops her, and the keys go on swinging A4" {
  set_time_limit(120s)
  (width, height) = each((390, 844), (768, 1024))
  tab = open_touch_screen()
  tab.resize(width, height)
  stack(tab, "Short tube", 2)
  tab.click("Long tube")
  aim_for(tab, 5)
  wait(9s)
  expect becomes_true(1s, () => is_blur_over_tag(tab))
  tab.finger_down(field, ines_tag.x, ines_tag.y)
  tab.finger_up()
  expect kept(tab).is_empty()
  wait(3s)
  expect rung(tab) == "A4" and coach(tab) == "Steady! Press H and Ines will take it."
}
