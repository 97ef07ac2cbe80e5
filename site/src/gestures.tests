// Helpers that play the page as a person would.
import math { tau }
import test_tabs { BrowserTab, css, open_blank_tab, open_tab, wait }
import ./hand { overhead }
import ./tunes { Tune }
import ./vector { Vector, heading }

pub const field = css("#field")

// Fewer frames make a long test quicker, and the swing's ticks don't depend on them.
pub fn open_page() -> BrowserTab {
  tab = open_tab("/")
  tab.set_frame_rate(10)
  tab
}

pub fn open_touch_screen() -> BrowserTab {
  tab = open_blank_tab()
  tab.add_touch_screen()
  tab.visit("/")
  tab.set_frame_rate(10)
  tab
}

pub fn press(tab: BrowserTab, center: Vector = overhead) {
  tab.point_at(field, center.x + 55.0, center.y)
  tab.pointer_down()
}

// The keys give way only to a drag. This one ends where `press` would be.
pub fn take_from_keys(tab: BrowserTab) {
  press(tab, center: overhead - Vector { y: 20.0 })
  tab.point_at(field, overhead.x + 55.0, overhead.y)
}

// Draws whole clockwise circles, at this many a second. A browser reports one move in each frame.
pub fn circle(
  tab: BrowserTab,
  pace: F64,
  turns: Int,
  center: Vector = overhead,
  frame_rate: Int = 25,
) {
  tab.set_frame_rate(frame_rate)
  moves = (F64(turns * frame_rate) / pace).round().to_int_clamped()
  for move in 1..=moves {
    place = center + heading(tau * F64(turns * move) / F64(moves)) * 55.0
    tab.point_at(field, place.x, place.y)
    wait(1s / frame_rate)
  }
}

// Goes on from whole circles at another pace, until `is_over`. That has to come within ten seconds.
pub fn circle_until(tab: BrowserTab, pace: F64, is_over: fn() -> Bool) {
  tab.set_frame_rate(25)
  for move in 1..=250 {
    place = overhead + heading(tau * pace * F64(move) / 25.0) * 55.0
    tab.point_at(field, place.x, place.y)
    wait(1s / 25)
    if is_over() { return }
  }

  panic("ten seconds of circles weren't enough")
}

// The numbers in an attribute such as "translate(3 -4.5)".
pub fn numbers_in(tab: BrowserTab, selector: Str, attribute: Str) -> List<F64> {
  text = tab.attribute(css(selector), attribute) else panic("{selector} has no {attribute}")
  text.replace("(", " ").replace(")", " ").words().list().filter_map(word => word.to_float())
}

// Sets the keys stirring toward a harmonic, from rest.
pub fn aim_for(tab: BrowserTab, harmonic: Int) {
  for _ in 2..=harmonic { tab.press("up") }
}

pub fn text_of(tab: BrowserTab, selector: Str) -> Text { tab.texts(css(selector)).join(" | ") }

pub fn rung(tab: BrowserTab) -> Text { text_of(tab, ".ladder [aria-current=true]") }

pub fn coach(tab: BrowserTab) -> Text { text_of(tab, ".coach") }

// The gauge's airspeed, in meters a second.
pub fn airspeed(tab: BrowserTab) -> F64 {
  text_of(tab, "#airspeed").words().list().filter_map(word => word.to_float())[0]
}

pub fn is_green(tab: BrowserTab) -> Bool { tab.count(css(".ring.ready")) == 1 }

// What each friend who is swinging has on her tag.
pub fn kept(tab: BrowserTab) -> List<Text> { tab.texts(css(".stop")) }

// Swings an instrument up to a harmonic with the keys, and hands it over.
pub fn stack(tab: BrowserTab, instrument: Str, harmonic: Int) {
  tab.click(instrument)
  aim_for(tab, harmonic)
  wait(9s)
  tab.press("h")
}

// A tune that she has finished has its best in its name, so this goes by its place in the book.
pub fn choose(tab: BrowserTab, tune: Tune) {
  tab.click("Tune book")
  tab.click(css(".tunes button:nth-child({Int(tune) + 1})"))
}

// Presses each key, with three seconds after it.
pub fn play_keys(tab: BrowserTab, keys: [Str]) {
  for key in keys {
    tab.press(key)
    wait(3s)
  }
}
