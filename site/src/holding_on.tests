import test_tabs { BrowserTab, css, wait }
import ./gestures { aim_for, airspeed, coach, is_green, kept, open_page, play_keys, rung, text_of }
import ./pointer { Pointer, take_hold }

with test_tabs

// Climbs to the short tube's C5, and slows until that's only holding on.
fn hold_on_to_c5(tab: BrowserTab) -> Pointer {
  var pointer = take_hold(tab)
  pointer.circle(1.82, 8s)
  expect rung(tab) == "C5"
  pointer.circle(1.58, 10s, unbroken: "C5")
  pointer
}

fn is_needle_over(tab: BrowserTab, note: Str) -> Bool {
  (needle, box) =
    (tab.bounding_box(css(".needle")), tab.bounding_box(css(".ladder li", text: note)))
  box.x < needle.x + needle.width / 2.0 < box.x + box.width
}

test "circles on the edge between two notes sound one of them, which can be handed over" {
  set_time_limit(600s)
  tab = open_page()
  tab.click("Long tube")
  var pointer = take_hold(tab)
  pointer.circle(1.44, 20s)
  pointer.circle(1.44, 10s, unbroken: "F4")
  expect is_green(tab)
  pointer.lift()
  expect text_of(tab, "#ines .stop") == "F4"
}

test "a note that's holding on is named and lit, and the needle shows the true airspeed" {
  set_time_limit(600s)
  tab = open_page()
  var pointer = hold_on_to_c5(tab)
  expect airspeed(tab).is_near(12.8, 0.25) and is_needle_over(tab, "G4")
  expect rung(tab) == "C5" and text_of(tab, "#sound") == "Harmonic 4 · 528 Hz"
  pointer.circle(1.41, 6s)
  expect rung(tab) == "G4"
  pointer.circle(1.56, 10s, unbroken: "G4")
}

test "a friend keeps a note that was holding on, and the fresh tube knows nothing of it" {
  set_time_limit(600s)
  tab = open_page()
  hold_on_to_c5(tab).lift()
  expect text_of(tab, "#ines .stop") == "C5"
  tab.set_frame_rate(10)
  wait(1m)
  expect kept(tab) == ["C5"] and text_of(tab, "#found") == "0/10"

  var pointer = take_hold(tab)
  pointer.circle(1.56, 10s)
  expect rung(tab) == "G4" and text_of(tab, "#chord") == "Open fifth"
  expect tab.stored(:local, "chord-book") == `{"found":["open_fifth"]}`
}

test "a note that's holding on is a slip, and isn't the step that its airspeed is over" {
  set_time_limit(600s)
  tab = open_page()
  var pointer = hold_on_to_c5(tab)

  // A click would lift the pointer, so the keys choose the tune.
  tab.press_in("Tune book", "enter")
  tab.press_in("Taps", "enter")
  pointer.circle(1.58, 5s, unbroken: "C5")
  expect tab.count(css(".steps .done")) == 0 and text_of(tab, "#tune") == "Taps 1 slip"
  expect coach(tab) == "Slower for G4."
  pointer.circle(1.41, 4s)
  expect tab.count(css(".steps .done")) == 1 and text_of(tab, "#tune") == "Taps 1 slip"
}

test "the keys still come down a note at a time" {
  set_time_limit(120s)
  tab = open_page()
  aim_for(tab, 8)
  wait(10s)
  expect rung(tab) == "C6"
  for note in ["B♭5", "G5", "E5", "C5", "G4", "C4"] {
    play_keys(tab, ["down"])
    expect rung(tab) == note
  }
}
