// The page on a phone, and in the very small window that a browser's zoom leaves.
//
// Overlaps are checked here and in test/room.mjs, since neither can do the other's job. These tests
// reach many states of the page, such as a slip or the cheers, but have time for only a few
// windows. That script holds the page in its most crowded state, and tries hundreds.
import test_tabs { BoundingBox, BrowserTab, becomes_true, css, open_blank_tab, role, wait }
import ./gestures { aim_for, choose, field, is_green, kept, open_page, play_keys, stack, text_of }
import ./instrument { instruments }

with test_tabs

test "at 320 by 256 the instruments can be read, and every button is clear of the ring" {
  set_time_limit(120s)
  tab = open_page()
  tab.resize(320, 256)
  stack(tab, "Short tube", 2)
  tab.click("Bull")
  aim_for(tab, 2)
  expect becomes_true(9s, () => is_green(tab))

  expect tab.texts(css(".rack span")) == ["Long", "Middle", "Short", "Bull", "Hornet"]
  names = tab.bounding_boxes(css(".rack span"))
  for i in 1..names.size { expect names[i - 1].x + names[i - 1].width < names[i].x }
  for button in ["Mute", "Stop all", "Chord book"] {
    expect not tab.bounding_box(role(:button, button)).overlaps(tab.bounding_box(css(".ring")))
  }

  for instrument in instruments {
    tab.click(instrument.title())
    expect tab.attribute(instrument.title(), "aria-pressed") == "true"
  }

  tab.click("Mute")
  expect tab.attribute(role(:button, "Mute"), "aria-pressed") == "true" and kept(tab) == ["C4"]
  tab.click("Stop all")
  expect kept(tab).is_empty()
  tab.click("Chord book")
  tab.click("Barbershop seventh")
  expect text_of(tab, "#goal") == "Try for Barbershop seventh"
}

// Common screens at 400% and at 300%, and then phones either way up, a tablet and a laptop.
const windows = [
  (320, 256), (400, 300), (480, 270), (427, 341), (320, 568), (375, 553), (360, 640), (390, 844),
  (568, 320), (844, 390), (768, 1024), (1024, 768),
]

// No two of these may overlap. test/room.mjs has the same list, but for three things:
// - It leaves out the ring, whose square box meets its neighbors in some of those windows.
// - It takes each friend whole. Here her tag, name and bubble are apart, since these tests show
//   them together.
// - It takes the steps one by one, and here they're one block.
const things = [
  ".ring", "h1", ".tools button", "aside button", "#goal", ".letters li", "#chord", ".notice",
  ".toast", ".stop", ".name", ".coach", ".rack button", ".ladder span", ".readout span", "#tune",
  ".steps", ".bubble",
]

// In the tall picture the friends stand by the corners of the ring's box, which are empty.
const around_the_ring = [".stop", ".name", ".bubble"]

fn expect_room_for_everything(tab: BrowserTab) {
  for (width, height) in windows {
    tab.resize(width, height)
    wait(100ms)
    var placed = List<(Str, BoundingBox)>()
    for thing in things {
      if not tab.is_visible(css(thing)) { continue }
      for box in tab.bounding_boxes(css(thing)) {
        expect 0.0 <= box.x <= F64(width) - box.width and 0.0 <= box.y <= F64(height) - box.height
        for (other, taken) in placed {
          if width < height and other == ".ring" and around_the_ring.has(thing) { continue }
          if box.overlaps(taken) { panic("{thing} overlaps {other} at {width} by {height}") }
        }

        placed.push((thing, box))
      }
    }

    expect not tab.overflows_horizontally(css(".rack button, .track, .ladder li"))
    expect tab.bounding_boxes(css("main button")).all(box => min(box.width, box.height) >= 24.0)
    expect tab.bounding_box(field).height >= F64(height) / 2.0
  }
}

test "a small window has room for everything when it asks for a tap" {
  set_time_limit(120s)
  tab = open_blank_tab()
  tab.add_touch_screen()
  tab.visit("/")
  expect tab.is_visible("Tap here for sound")
  expect_room_for_everything(tab)
}

test "a small window has room for a full band, the longest goal, a chord and its toast" {
  set_time_limit(240s)
  tab = open_page()
  tab.click("Chord book")
  tab.click("Barbershop seventh")
  for (tube, harmonic) in [("Long tube", 5), ("Short tube", 2), ("Short tube", 5), ("Hornet", 2)] {
    stack(tab, tube, harmonic)
  }

  tab.click("Long tube")
  aim_for(tab, 2)
  expect becomes_true(9s, () => tab.is_visible("F major seventh is in your chord book."))
  expect text_of(tab, "#chord") == "F major seventh" and kept(tab).size == 4
  expect_room_for_everything(tab)
}

test "an upright or square window has the tall picture, if it's at least 420 high" {
  (tall, wide) = ("-230 -560 460 690", "-480 -410 960 540")
  tab = open_page()
  for (width, height, view_box) in [
    (420, 420, tall),
    (421, 420, wide),
    (390, 420, tall),
    (390, 419, wide),
  ] {
    tab.resize(width, height)
    wait(100ms)
    expect tab.attribute(field, "viewBox") == view_box
  }
}

test "the picture keeps its size in a small window, whatever the coach says" {
  tab = open_page()
  tab.resize(320, 256)
  at_first = tab.bounding_box(field)
  aim_for(tab, 2)
  for _ in 0..8 {
    expect tab.bounding_box(field) == at_first
    wait(1s)
  }
}

test "the help and the chord book can be closed in a small window" {
  tab = open_page()
  tab.resize(320, 256)
  tab.click(each("How to play", "Chord book"))
  expect not tab.overflows_horizontally(css("dialog"))
  tab.click("Close")
  expect tab.count(css("dialog")) == 0
}

test "at 320 by 256 an old chord book is kept, and the due and next steps can be read" {
  set_time_limit(240s)
  tab = open_blank_tab()
  tab.store(:local, "chord-book", `{"found":["c_major"]}`)
  tab.visit("/")
  tab.set_frame_rate(10)
  tab.resize(320, 256)
  expect text_of(tab, ".books b") == "1/10 | 0/5"
  choose(tab, :taps)
  aim_for(tab, 3)
  wait(5s)
  play_keys(tab, ["up", "down", "up"])
  expect tab.is_visible(css(".due", text: "E5")) and tab.is_visible(css(".next", text: "C5"))
  expect_room_for_everything(tab)

  tab.resize(320, 256)
  for instrument in instruments { tab.click(instrument.title()) }
  for button in ["Chord book", "Close", "Tune book", "Close", "Mute", "Leave tune"] {
    tab.click(button)
  }

  expect text_of(tab, "#goal") == "Try for Open fifth"
}

test "there's room for the widest steps, with a slip, a chord and its toast" {
  set_time_limit(240s)
  tab = open_page()
  for (tube, harmonic) in [("Long tube", 5), ("Short tube", 2), ("Short tube", 5)] {
    stack(tab, tube, harmonic)
  }

  choose(tab, :storm)
  tab.press("4")
  aim_for(tab, 2)
  wait(14s)
  tab.press("1")
  expect becomes_true(9s, () => tab.is_visible("F major seventh is in your chord book."))
  wait(600ms)
  expect text_of(tab, "#tune, .due, .next") == "Storm 1 slip | give Bull | wind Hornet"
  expect_room_for_everything(tab)
  choose(tab, :first_steps)
  expect_room_for_everything(tab)
}

test "there's room for a finished tune's toast and the cheers" {
  set_time_limit(240s)
  tab = open_page()
  choose(tab, :first_steps)
  tab.press("up")
  wait(4s)
  play_keys(tab, ["up", "up", "down"])
  tab.press("down")
  expect becomes_true(3s, () => tab.is_visible("You played First steps with no slips."))
  expect_room_for_everything(tab)
  expect tab.count(css(".bubble")) == 4
}
