import math { tau }
import test_tabs { BrowserTab, becomes_true, css, open_blank_tab, role, wait }
import ./gestures { aim_for, airspeed, coach, field, numbers_in, open_page, rung, text_of }
import ./player { Player }
import ./pointer { take_hold }
import ./stirrer { Stirrer }
import ./vector { Vector }

with test_tabs

fn hand(tab: BrowserTab) -> List<F64> { numbers_in(tab, ".held", "transform") }
fn is_sounding(tab: BrowserTab) -> Bool { tab.count(css(".held .sounding")) == 1 }

test "her hand follows the pointer only while it's down, and the tube hangs from it" {
  tab = open_page()
  tab.point_at(field, -40.0, -150.0)
  wait(1s)
  expect hand(tab) == [134.0, -100.0]
  expect numbers_in(tab, ".held .swung", "transform") == [90.0]
  tab.pointer_down()
  wait(1s)
  expect hand(tab) == [-40.0, -150.0]
  tab.pointer_up()
  wait(3s)
  expect hand(tab) == [134.0, -100.0]
}

test "circles swing the tube even far from her hand" {
  set_time_limit(120s)
  tab = open_page()
  var pointer = take_hold(tab, center: Vector { x: -330.0, y: -220.0 })
  expect not is_sounding(tab)
  pointer.circle(1.5, 2600ms)
  expect is_sounding(tab)
}

test "the gauge shows the note, the harmonic and the airspeed as the keys go up and down" {
  set_time_limit(120s)
  tab = open_page()
  expect text_of(tab, ".ladder") == "silent C4 G4 C5 E5 G5 B♭5 C6"
  expect rung(tab) == "silent" and text_of(tab, ".readout") == "Airspeed 0.0 m/s Silent"

  aim_for(tab, 5)
  wait(500ms)
  expect rung(tab) == "silent"
  wait(8s)
  expect rung(tab) == "E5" and text_of(tab, "#sound") == "Harmonic 5 · 660 Hz"

  // Halfway between the fifth and the sixth threshold is 18.15 m/s, or 61% of the ladder.
  expect ["18.0", "18.1", "18.2"].any(speed => tab.is_visible("Airspeed {speed} m/s"))
  expect (tab.attribute(css(".needle"), "style") else "").contains("left: 61")

  tab.press("down")
  wait(4s)
  expect rung(tab) == "C5"
  for _ in 0..3 { tab.press("down") }
  wait(8s)
  expect rung(tab) == "silent"
}

test "the note's name is drawn in the ring, in front of her arm and the tube" {
  set_time_limit(120s)
  tab = open_page()
  aim_for(tab, 2)
  expect text_of(tab, ".note-name") == ""
  wait(4s)

  // SVG paints later things over earlier ones.
  expect text_of(tab, ".sleeve ~ .held ~ .note-name") == "C4"
  expect tab.bounding_box(css(".note-name")).overlaps(tab.bounding_box(css(".ring")))
}

test "the arrows repeat while they're held" {
  set_time_limit(120s)
  tab = open_page()
  for (key, repeats, note) in [("up", 3, "E5"), ("down", 1, "G4")] {
    tab.key_down(key)
    for _ in 0..repeats { tab.key_repeat(key) }
    tab.key_up(key)
    wait(6s)
    expect rung(tab) == note
  }
}

test "the arrows go no lower than rest, and no higher than the top note" {
  set_time_limit(120s)
  tab = open_page()
  tab.press("down")
  wait(3s)
  expect text_of(tab, "#airspeed") == "Airspeed 0.0 m/s"
  for _ in 0..10 { tab.press("up") }
  wait(9s)
  expect rung(tab) == "C6"
  tab.press("down")
  wait(4s)
  expect rung(tab) == "B♭5"
}

test "the arrows do nothing while the pointer is swinging" {
  set_time_limit(600s)
  tab = open_page()
  var pointer = take_hold(tab)
  pointer.circle(1.41, 8s)
  expect rung(tab) == "G4"
  for key in ["up", "up", "down"] { tab.press(key) }
  pointer.circle(1.41, 5s, unbroken: "G4")
  expect coach(tab) == "Steady! Let go and Ines will take it."
}

test "the keys swing both slats at the same airspeed" {
  set_time_limit(120s)
  tab = open_page()
  tab.click(each("Bull", "Hornet"))
  for _ in 0..3 { tab.press("up") }
  wait(15s)
  for _ in 0..50 {
    wait(100ms)
    expect 15.4 <= airspeed(tab) <= 16.3
  }
}

test "the swing builds at the same speed, whatever the screen's frame rate" {
  set_time_limit(120s)
  tab = open_page()
  tab.set_frame_rate(each(12, 60, 144))
  aim_for(tab, 8)
  wait(2s)
  shown = text_of(tab, "#airspeed").words().list().filter_map(word => word.to_float())

  // Those two seconds are 480 ticks. The gauge rounds down to a tenth.
  var player = Player(:tube(:short)), keys = Stirrer { level: 8 }
  for _ in 0..480 {
    keys.tick(player.whirl.instrument)
    player.tick(keys.target())
  }

  expect shown == [F64(player.whirl.airspeed / 10) / 10.0]
}

test "the pointer's pace gives the same note, whatever the screen's frame rate" {
  set_time_limit(300s)
  (frame_rate, pace, time) = each((12, 1.0, 5s), (15, 1.8, 4400ms), (18, 2.2, 4100ms))
  tab = open_page()
  var pointer = take_hold(tab)
  pointer.frame_rate = frame_rate
  pointer.circle(pace, time)

  // The tip of the short tube is 130 cm out, and each 330 cm/s of its speed is a harmonic.
  harmonic = (pace * tau * 130.0 / 330.0).floor().to_int_clamped()
  expect text_of(tab, "#sound") == "Harmonic {harmonic} · {harmonic * 132} Hz"
}

test "a hidden tab is paused, and doesn't make up the time when it's shown again" {
  set_time_limit(120s)
  tab = open_page()
  aim_for(tab, 8)
  wait(500ms)
  before = text_of(tab, "#airspeed")
  tab.hide()
  wait(1m)
  expect text_of(tab, "#airspeed") == before
  tab.show()
  wait(200ms)
  expect text_of(tab, "#airspeed") != before and rung(tab) == "silent"
}

test "a new instrument starts from rest, but choosing the same one again changes nothing" {
  set_time_limit(120s)
  tab = open_page()
  aim_for(tab, 3)
  wait(5s)
  tab.click("Short tube")
  expect rung(tab) == "G4"
  tab.click("Long tube")
  expect text_of(tab, ".rack [aria-pressed=true]") == "Long"
  expect text_of(tab, ".ladder") == "silent F3 C4 F4 A4 C5 E♭5 F5" and rung(tab) == "silent"
  wait(7s)
  expect text_of(tab, "#sound") == "Harmonic 3 · 264 Hz"
}

test "a slat is shown to reverse just as its needle reaches the end" {
  tab = open_page()
  tab.press("4")
  expect text_of(tab, "#spin") == "cord"
  aim_for(tab, 4)
  expect becomes_true(3s, () => text_of(tab, "#spin") == "spinning →")
  expect becomes_true(6s, () => text_of(tab, "#spin") == "← spinning")
  needle = tab.attribute(css(".needle"), "style") else ""
  expect needle.contains("left: 100%") or needle.contains("left: 99.")
}

test "choosing the slat that she's already swinging leaves its cord wound" {
  set_time_limit(120s)
  tab = open_page()
  tab.press("4")
  aim_for(tab, 4)
  expect becomes_true(9s, () => text_of(tab, "#spin") == "← spinning")
  needle = tab.attribute(css(".needle"), "style")
  tab.press("4")
  expect text_of(tab, "#spin") == "← spinning" and tab.attribute(css(".needle"), "style") == needle
}

test "an ear is drawn sharp while the tip on the screen nears it, and flat while it leaves" {
  set_time_limit(120s)
  (ear, ear_x) = each(("left", -62.0), ("right", 62.0))
  tab = open_page()
  expect tab.count(css(".waves")) + tab.count(css(".meter i")) == 0
  aim_for(tab, 2)
  wait(6s)
  tab.set_frame_rate(60)
  var distances = List<F64>(), sharp_marks = List<Int>()
  for _ in 0..40 {
    wait(25ms)
    distances.push((tip(tab) - Vector { x: ear_x }).length())
    sharp_marks.push(tab.count(css("#ear-{ear} .sharp")) + tab.count(css(".meter.{ear} .sharp")))
  }

  // At the frames where the tip turns from nearing to leaving, either answer would be right.
  for i in 1..39 {
    if distances[i - 1] > distances[i] > distances[i + 1] { expect sharp_marks[i] == 2 }
    if distances[i - 1] < distances[i] < distances[i + 1] { expect sharp_marks[i] == 0 }
  }

  expect sharp_marks.has(0) and sharp_marks.has(2)
}

test "each ear is drawn on its own side, and its bead is to the right when it's sharp" {
  set_time_limit(120s)
  tab = open_page()
  expect tab.bounding_box(css("#ear-left")).x < tab.bounding_box(css("#ear-right")).x
  aim_for(tab, 3)
  wait(4s)
  for _ in 0..8 {
    wait(100ms)
    (meter, bead) = (tab.bounding_box(css(".meter.left")), tab.bounding_box(css(".meter.left i")))
    offset = bead.x + bead.width / 2.0 - (meter.x + meter.width / 2.0)
    if offset.abs() > 1.0 {
      expect (offset > 0.0) == (tab.count(css(".meter.left .sharp")) == 1)
    }
  }
}

// Where the short tube's tip is drawn.
fn tip(tab: BrowserTab) -> Vector {
  angle = numbers_in(tab, ".held .swung", "transform")[0].to_radians()
  Vector { x: hand(tab)[0] + 130.0 * angle.cos(), y: hand(tab)[1] + 130.0 * angle.sin() }
}

test "the sound starts at the first key press, and Mute shows whether it's on" {
  tab = open_page()
  expect not tab.is_visible("Tap here for sound")
  tab.press("up")
  expect becomes_true(5s, () => tab.count(css(".notice")) == 0)
  expect tab.attribute("Mute", "aria-pressed") == "false"
  tab.click("Mute")
  expect tab.attribute("Mute", "aria-pressed") == "true"
}

test "a touch screen asks for a tap, since a drag can't start the sound" {
  tab = open_blank_tab()
  tab.add_touch_screen()
  tab.visit("/")
  tab.tap("Tap here for sound")
  expect becomes_true(5s, () => not tab.is_visible("Tap here for sound"))
}

test "the help lists the keys, and they do nothing while it's open" {
  tab = open_page()
  tab.click("How to play")
  expect tab.is_visible("Hand the swing to a friend")
  expect tab.has_text(css("dialog"), "Every note but the lowest holds on as you slow a little")
  tab.press("1")
  tab.press("escape")
  expect tab.count(css("dialog")) == 0 and text_of(tab, ".rack [aria-pressed=true]") == "Short"
}

test "the page fits a phone either way up, and the pointer still lands where it points" {
  (width, height) = each((360, 700), (800, 380))
  tab = open_page()
  tab.resize(width, height)
  expect not tab.overflows_horizontally(css("html"))
  expect not tab.bounding_box(css("h1")).overlaps(tab.bounding_box(css("aside")))
  for name in ["#ines", "#kofi", "#mei", "#otto"] {
    box = tab.bounding_box(css(name))
    expect box.x >= 0.0 and box.x + box.width <= F64(width)
  }

  tab.point_at(field, 70.0, -60.0)
  tab.pointer_down()
  wait(1s)
  expect hand(tab)[0].is_near(70.0, 2.0) and hand(tab)[1].is_near(-60.0, 2.0)
}

test "her hand comes back after the window has been too short for the picture" {
  tab = open_page()
  _ = take_hold(tab)
  tab.resize(320, 100)
  wait(200ms)
  expect tab.bounding_box(field).height == 0.0
  tab.point_at(css(".coach"), 20.0, 5.0)
  wait(200ms)
  tab.resize(1000, 700)
  tab.pointer_up()
  wait(3s)
  expect hand(tab) == [134.0, -100.0]
}

test "a tube's tooltip lists its notes" {
  tab = open_page()
  tab.hover("Middle tube")
  wait(1s)
  expect tab.has_text(role(:tooltip), "G3 D4 G4 B4 D5 F5 G5")
}

test "clicks and keys at random break nothing" {
  set_time_limit(120s)
  open_page().run_random_steps(40)
}
