import math { tau }
import test_tabs { BrowserTab, css, wait }
import ./gestures {
  aim_for, airspeed, coach, field, is_green, kept, open_page, play_keys, rung, text_of,
}
import ./hand { overhead }
import ./vector { heading }

with test_tabs

// Each move of the pointer is slow to play, so this is the slowest screen that it works on.
const frame_rate = 15
const ring_radius = 50.0

// Takes hold on the ring, and returns the angle that the pointer is at.
fn take_hold(tab: BrowserTab) -> F64 {
  tab.set_frame_rate(frame_rate)
  tab.point_at(field, overhead.x + ring_radius, overhead.y)
  tab.pointer_down()
  0.0
}

// Goes on around the ring from `angle`. With `unbroken`, the ring has to name that note throughout.
fn circle_on(tab: BrowserTab, edit angle: F64, pace: F64, seconds: Int, unbroken: Str? = none) {
  for _ in 0..seconds * frame_rate {
    angle += tau * pace / F64(frame_rate)
    place = overhead + heading(angle) * ring_radius
    tab.point_at(field, place.x, place.y)
    wait(1s / frame_rate)
    if unbroken is some(note) { expect text_of(tab, ".note-name") == note }
  }
}

// Climbs to the short tube's C5, and slows until that's only holding on.
fn hold_on_to_c5(tab: BrowserTab) -> F64 {
  var angle = take_hold(tab)
  circle_on(tab, edit angle, 1.82, 8)
  expect rung(tab) == "C5"
  circle_on(tab, edit angle, 1.58, 10, unbroken: "C5")
  angle
}

fn is_needle_over(tab: BrowserTab, note: Str) -> Bool {
  (needle, box) =
    (tab.bounding_box(css(".needle")), tab.bounding_box(css(".ladder li", text: note)))
  box.x < needle.x + needle.width / 2.0 < box.x + box.width
}

test "circles on the edge between two notes sound one of them, which can be handed over" {
  set_time_limit(600s)
  tab = open_page()
  tab.click("Long tube")
  var angle = take_hold(tab)
  circle_on(tab, edit angle, 1.44, 20)
  circle_on(tab, edit angle, 1.44, 10, unbroken: "F4")
  expect is_green(tab)
  tab.pointer_up()
  expect text_of(tab, "#ines .stop") == "F4"
}

test "a note that's holding on is named and lit, and the needle shows the true airspeed" {
  set_time_limit(600s)
  tab = open_page()
  var angle = hold_on_to_c5(tab)
  expect airspeed(tab).is_near(12.8, 0.25) and is_needle_over(tab, "G4")
  expect rung(tab) == "C5" and text_of(tab, "#sound") == "Harmonic 4 · 528 Hz"
  circle_on(tab, edit angle, 1.41, 6)
  expect rung(tab) == "G4"
  circle_on(tab, edit angle, 1.56, 10, unbroken: "G4")
}

test "a friend keeps a note that was holding on, and the fresh tube knows nothing of it" {
  set_time_limit(600s)
  tab = open_page()
  _ = hold_on_to_c5(tab)
  tab.pointer_up()
  expect text_of(tab, "#ines .stop") == "C5"
  tab.set_frame_rate(10)
  wait(1m)
  expect kept(tab) == ["C5"] and text_of(tab, "#found") == "0/10"

  var angle = take_hold(tab)
  circle_on(tab, edit angle, 1.56, 10)
  expect rung(tab) == "G4" and text_of(tab, "#chord") == "Open fifth"
  expect tab.stored(:local, "chord-book") == `{"found":["open_fifth"]}`
}

test "a note that's holding on is a slip, and isn't the step that its airspeed is over" {
  set_time_limit(600s)
  tab = open_page()
  var angle = hold_on_to_c5(tab)

  // A click would lift the pointer, so the keys choose the tune.
  tab.press_in("Tune book", "enter")
  tab.press_in("Taps", "enter")
  circle_on(tab, edit angle, 1.58, 5, unbroken: "C5")
  expect tab.count(css(".steps .done")) == 0 and text_of(tab, "#tune") == "Taps 1 slip"
  expect coach(tab) == "Slower for G4."
  circle_on(tab, edit angle, 1.41, 4)
  expect tab.count(css(".steps .done")) == 1 and text_of(tab, "#tune") == "Taps 1 slip"
}

test "the keys still come down a note at a time" {
  set_time_limit(120s)
  tab = open_page()
  aim_for(tab, 8)
  wait(10s)
  expect rung(tab) == "C6"
  for note in ["B♭5", "G5", "E5", "C5", "G4", "C4"] {
    play_keys(tab, ["down"])
    expect rung(tab) == note
  }
}
