// Playing with two fingers: one swings, and the other presses the buttons.
import math { tau }
import test_tabs { BrowserTab, css, open_blank_tab, wait }
import ./gestures { aim_for, field, is_green, kept, text_of }
import ./hand { overhead }
import ./vector { heading }

with test_tabs

fn open_touch_screen() -> BrowserTab {
  tab = open_blank_tab()
  tab.add_touch_screen()
  tab.visit("/")
  tab.set_frame_rate(10)
  tab
}

fn hold(tab: BrowserTab) { tab.finger_down(field, overhead.x + 50.0, overhead.y) }
fn is_held(tab: BrowserTab) -> Bool { tab.count(css("#field.holding")) == 1 }
fn is_muted(tab: BrowserTab) -> Bool { tab.attribute("Mute", "aria-pressed") == "true" }

// The first finger circles once a second until `is_over`, which has to come within ten seconds.
fn swing_until(tab: BrowserTab, is_over: fn() -> Bool) {
  for move in 1..=100 {
    place = overhead + heading(tau * F64(move) / 10.0) * 50.0
    tab.finger_move(field, place.x, place.y)
    wait(100ms)
    if move % 10 == 0 and is_over() { return }
  }

  panic("ten seconds of circles weren't enough")
}

fn tap_with_second(tab: BrowserTab, button: Str) {
  tab.finger_down(button, 19.0, 19.0, finger: 2)
  tab.finger_up(finger: 2)
}

test "a second finger changes the instrument, and the first goes on to swing it" {
  set_time_limit(300s)
  tab = open_touch_screen()

  // The keys make it steady in fewer steps than a finger would.
  aim_for(tab, 2)
  wait(9s)
  hold(tab)
  expect is_green(tab)
  tap_with_second(tab, "Long tube")
  expect text_of(tab, ".rack [aria-pressed=true]") == "Long"
  expect text_of(tab, ".readout") == "Airspeed 0.0 m/s Silent" and kept(tab).is_empty()
  swing_until(tab, () => text_of(tab, ".ladder [aria-current=true]") == "F3")
  expect kept(tab).is_empty()
}

test "a second finger mutes and unmutes while the swing goes on, and so does a lone one after" {
  set_time_limit(120s)
  tab = open_touch_screen()
  aim_for(tab, 2)
  wait(4s)
  hold(tab)
  tap_with_second(tab, "Mute")
  expect is_muted(tab) and is_held(tab)
  swing_until(tab, () => true)
  expect text_of(tab, "#sound") == "Harmonic 2 · 264 Hz"
  tap_with_second(tab, "Mute")
  expect not is_muted(tab) and is_held(tab)
  tab.finger_up()
  tab.tap("Mute")
  expect is_muted(tab)
}
