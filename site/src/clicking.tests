// A click on the picture isn't a swing.
import test_tabs { BrowserTab, css, wait }
import ./gestures { aim_for, coach, is_green, kept, open_page, rung, stack }
import ./pointer { take_hold }

with test_tabs

// Places in this are in pixels, where the field's are in the picture's own units.
const stage = css(".stage")

// Ines has C4, and the keys are swinging a steady G4.
fn open_with_keys_on_g4() -> BrowserTab {
  tab = open_page()
  stack(tab, "Short tube", 2)
  aim_for(tab, 3)
  wait(9s)
  tab
}

fn click_here(tab: BrowserTab) {
  tab.pointer_down()
  tab.pointer_up()
}

test "a double click on Ines or on Stop all stops her, and the keys go on swinging" {
  set_time_limit(120s)
  tab = open_with_keys_on_g4()
  tab.hover(each("Stop Ines's C4", "Stop all"))
  click_here(tab)
  wait(250ms)
  click_here(tab)
  wait(3s)
  expect kept(tab).is_empty() and rung(tab) == "G4"
  expect coach(tab) == "Steady! Press H and Ines will take it."
}

test "a click on the sky hands nothing over, and H still can" {
  set_time_limit(120s)
  tab = open_with_keys_on_g4()
  tab.point_at(stage, 500.0, 150.0)
  click_here(tab)
  wait(3s)
  expect kept(tab) == ["C4"] and rung(tab) == "G4" and is_green(tab)
  tab.press("h")
  expect kept(tab) == ["C4", "G4"]
}

// Presses at a place, goes to each of these offsets in pixels, and lifts after `held_for`.
fn press_along(
  tab: BrowserTab,
  start: (F64, F64),
  offsets: [(F64, F64)],
  is_finger: Bool,
  held_for: Duration,
) {
  (x, y) = start
  if is_finger {
    tab.finger_down(stage, x, y)
    for (across, down) in offsets { tab.finger_move(stage, x + across, y + down) }
    wait(held_for)
    tab.finger_up()
  } else {
    tab.point_at(stage, x, y)
    tab.pointer_down()
    for (across, down) in offsets { tab.point_at(stage, x + across, y + down) }
    wait(held_for)
    tab.pointer_up()
  }
}

// None of these goes more than 15 pixels in all.
const clicks: List<List<(F64, F64)>> = [
  [],
  [(15.0, 0.0)],
  [(-9.0, 12.0)],
  [(0.0, 7.0), (0.0, 0.0)],
  [(5.0, 0.0), (5.0, 5.0), (0.0, 5.0)],
]

// Each of these goes 16 pixels, though two of them end where they began.
const drags: List<List<(F64, F64)>> = [
  [(16.0, 0.0)],
  [(0.0, 8.0), (0.0, 0.0)],
  [(4.0, 0.0), (4.0, 4.0), (0.0, 4.0), (0.0, 0.0)],
]

// The picture is drawn larger than its own units in one of these, and smaller in the other.
const windows = [(1280, 800), (480, 320)]

test "no press of up to 15 pixels touches the keys' swing, however long it's held" {
  set_time_limit(300s)
  ((width, height), is_finger) = (each(windows), each(true, false))
  tab = open_with_keys_on_g4()
  tab.resize(width, height)
  for i, path in clicks {
    press_along(tab, (F64(width / 2), 90.0 + 15.0 * F64(i)), path, is_finger, 700ms * i)
    expect kept(tab) == ["C4"] and rung(tab) == "G4"
    expect coach(tab) == "Steady! Press H and Kofi will take it."
  }
}

test "no press of up to 15 pixels hands over a swing that's coasting, or promises to" {
  set_time_limit(300s)
  path = each(clicks)
  tab = open_page()
  aim_for(tab, 2)
  wait(9s)
  tab.press("down")
  tab.point_at(stage, 500.0, 150.0)
  tab.pointer_down()
  for (across, down) in path { tab.point_at(stage, 500.0 + across, 150.0 + down) }
  expect tab.attribute(css(".ring"), "aria-label") == "3 of 3 steady turns"
  expect not is_green(tab) and not coach(tab).starts_with("Steady!")
  tab.pointer_up()
  expect kept(tab).is_empty() and coach(tab) == "It's coasting. Take hold again to keep it going."
}

test "every longer drag takes the swing from the keys, and offers it" {
  set_time_limit(300s)
  ((width, height), is_finger) = (each(windows), each(true, false))
  tab = open_page()
  tab.resize(width, height)
  for i, path in drags {
    aim_for(tab, 3)
    wait(9s)
    press_along(tab, (F64(width / 2), 90.0), path, is_finger, 0s)
    expect kept(tab).size == i + 1 and rung(tab) == "silent"
  }
}

test "the keys work during a press, and it can still become a swing once they've stopped" {
  set_time_limit(300s)
  tab = open_with_keys_on_g4()
  var pointer = take_hold(tab)
  tab.press("up")
  wait(9s)
  tab.press("h")
  expect kept(tab) == ["C4", "C5"]
  pointer.circle(1.0, 3s)
  expect rung(tab) == "C4"
}

test "a press that's cut short, or loses the focus, leaves the keys swinging and nothing behind" {
  set_time_limit(120s)
  tab = open_with_keys_on_g4()
  tab.finger_down(stage, 500.0, 150.0)
  if each(true, false) {
    tab.cancel_touch()
  } else {
    tab.hide()
    tab.show()
  }

  expect coach(tab) == "Steady! Press H and Kofi will take it."
  press_along(tab, (500.0, 150.0), drags[0], false, 0s)
  expect kept(tab) == ["C4", "G4"]
}
