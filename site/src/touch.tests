// Playing with two fingers: one swings, and the other presses the buttons.
import test_tabs { BrowserTab, css, role, wait }
import ./gestures { aim_for, choose, is_green, kept, open_touch_screen, stack, text_of }
import ./instrument { instruments }
import ./pointer { take_from_keys, take_hold }

with test_tabs

const mute = role(:button, "Mute")

fn is_held(tab: BrowserTab) -> Bool { tab.count(css("#field.holding")) == 1 }
fn is_muted(tab: BrowserTab) -> Bool { tab.attribute(mute, "aria-pressed") == "true" }

// What else comes down around a tap.
type Other = finger_on_picture | finger_on_dock | mouse_on_picture

// Taps a button with a second finger. `order` has the moves: the tapping finger lands at T and
// lifts at t, and the other lands at O and lifts at o. At ~ the tapping finger slides a few pixels,
// as a real one does.
fn tap(tab: BrowserTab, button: Str, order: Str = "Tt", other: Other = :finger_on_picture) {
  var should_be_held = is_held(tab)
  for move in order.chars {
    match move {
      'T' => tab.finger_down(button, 19.0, 12.0, finger: 2)
      '~' => tab.finger_move(button, 23.0, 9.0, finger: 2)
      't' => tab.finger_up(finger: 2)
      'O' => land(tab, other)
      'o' => if other == :mouse_on_picture { tab.pointer_up() } else { tab.finger_up() }
      else => panic("{move} isn't a move")
    }

    // A tap never takes hold of the swing, or lets go of it.
    if move is 'O' | 'o' { should_be_held = move == 'O' and other != :finger_on_dock }
    if move == 't' { expect is_held(tab) == should_be_held }
  }
}

fn land(tab: BrowserTab, other: Other) {
  match other {
    :finger_on_picture => _ = take_hold(tab, device: :finger)
    :finger_on_dock => tab.finger_down(css(".coach"), 5.0, 5.0)
    :mouse_on_picture => _ = take_hold(tab)
  }
}

test "a second finger changes the instrument, and the first goes on to swing it" {
  set_time_limit(300s)
  tab = open_touch_screen()

  // The keys make it steady in fewer steps than a finger would.
  aim_for(tab, 2)
  wait(9s)
  var finger = take_from_keys(tab, device: :finger)
  expect is_green(tab)
  tap(tab, "Long tube")
  expect text_of(tab, ".rack [aria-pressed=true]") == "Long"
  expect text_of(tab, ".readout") == "Airspeed 0.0 m/s Silent" and kept(tab).is_empty()
  expect finger.circle_until(1.0, 10s, () => text_of(tab, ".ladder [aria-current=true]") == "F3")
  expect kept(tab).is_empty()
}

test "a second finger mutes and unmutes while the swing goes on, and so does a lone one after" {
  set_time_limit(120s)
  tab = open_touch_screen()
  aim_for(tab, 2)
  wait(4s)
  var finger = take_from_keys(tab, device: :finger)
  tap(tab, mute)
  expect is_muted(tab) and is_held(tab)
  finger.circle(1.0, 1s)
  expect text_of(tab, "#sound") == "Harmonic 2 · 264 Hz"
  tap(tab, mute)
  expect not is_muted(tab) and is_held(tab)
  finger.lift()
  tab.tap(mute)
  expect is_muted(tab)
}

test "a finger plays a tune, and a second one leaves it while the swing goes on" {
  set_time_limit(120s)
  tab = open_touch_screen()
  tab.tap("Tune book")
  tab.tap("First steps")
  var finger = take_hold(tab, device: :finger)
  expect finger.circle_until(1.0, 10s, () => text_of(tab, ".steps .done") == "C4")
  tap(tab, "Leave tune")
  expect text_of(tab, "#goal") == "Try for Open fifth"
  expect is_held(tab) and text_of(tab, "#sound") == "Harmonic 2 · 264 Hz"
}

test "a tap on any button acts exactly once, whatever else is down" {
  set_time_limit(300s)
  (order, other) = each(
    ("T~t", Other.finger_on_picture),
    ("OT~to", Other.finger_on_picture),
    ("OT~ot", Other.finger_on_picture),
    ("TO~to", Other.finger_on_picture),
    ("OT~to", Other.finger_on_dock),
    ("OT~to", Other.mouse_on_picture),
  )
  tab = open_touch_screen()
  stack(tab, "Short tube", 2)
  for instrument in instruments {
    tap(tab, instrument.title(), order: order, other: other)
    expect tab.attribute(instrument.title(), "aria-pressed") == "true"
  }

  for should_be_muted in [true, false] {
    tap(tab, mute, order: order, other: other)
    expect is_muted(tab) == should_be_muted
  }

  expect kept(tab) == ["C4"]
  tap(tab, "Stop all", order: order, other: other)
  expect kept(tab).is_empty()
}

test "a finger that slides away or is cut short presses nothing, alone or not" {
  set_time_limit(120s)
  (is_alone, ending) = (each(true, false), each("lifts away", "comes back", "is cut short"))
  tab = open_touch_screen()
  tab.click("Tap here for sound")
  if not is_alone { _ = take_hold(tab, device: :finger) }
  tab.finger_down(mute, 19.0, 19.0, finger: 2)
  if ending == "is cut short" {
    tab.cancel_touch()
  } else {
    tab.finger_move(mute, 19.0, 90.0, finger: 2)
    if ending == "comes back" { tab.finger_move(mute, 19.0, 19.0, finger: 2) }
    tab.finger_up(finger: 2)
  }

  expect not is_muted(tab)

  // It leaves nothing behind that would spoil the next press.
  tap(tab, mute)
  expect is_muted(tab)
}

test "a mouse that's released off a button doesn't press it, and the keyboard does" {
  tab = open_touch_screen()
  tab.hover(mute)
  tab.pointer_down()
  tab.point_at(mute, 19.0, 90.0)
  tab.pointer_up()
  expect not is_muted(tab)
  tab.press_in(mute, each("enter", "space"))
  expect is_muted(tab)
}

test "a tap acts though another finger comes and goes during it" {
  set_time_limit(120s)
  tab = open_touch_screen()
  stack(tab, "Short tube", 2)
  for should_be_muted in [true, false] {
    tap(tab, mute, order: "TOot")
    expect is_muted(tab) == should_be_muted
  }

  tap(tab, "Bull", order: "TOot")
  expect text_of(tab, ".rack [aria-pressed=true]") == "Bull" and kept(tab) == ["C4"]
  tap(tab, "Stop all", order: "TOot")
  expect kept(tab).is_empty()
}

// Every order in which two fingers can land and lift.
const orders = ["TtOo", "TOto", "TOot", "OTto", "OTot", "OoTt"]

test "a tap acts exactly once, in every order of two fingers, wherever the other lands" {
  set_time_limit(300s)
  other = each(Other.finger_on_picture, Other.finger_on_dock)
  tab = open_touch_screen()
  for i, order in orders {
    tap(tab, mute, order: order, other: other)
    expect is_muted(tab) == (i % 2 == 0)
  }
}

test "a tap on an instrument, Stop all or Leave tune acts in every order of two fingers" {
  set_time_limit(300s)
  order = each(orders)
  tab = open_touch_screen()
  stack(tab, "Short tube", 2)
  choose(tab, :taps)
  for button in ["Hornet", "Stop all", "Leave tune"] { tap(tab, button, order: order) }
  expect text_of(tab, ".rack [aria-pressed=true]") == "Hornet"
  expect kept(tab).is_empty() and text_of(tab, "#goal") == "Try for Open fifth"
}

test "two fingers on a button are one tap, even if either slides away" {
  set_time_limit(120s)
  (slider, first_up) = (each(0, 1, 2), each(1, 2))
  tab = open_touch_screen()
  tab.finger_down(mute, 14.0, 19.0)
  tab.finger_down(mute, 24.0, 19.0, finger: 2)
  if slider != 0 { tab.finger_move(mute, 19.0, 40.0, finger: slider) }
  tab.finger_up(finger: first_up)
  tab.finger_up(finger: 3 - first_up)
  expect is_muted(tab)
}

test "the help and the books open to a tap, unless another finger stays down" {
  set_time_limit(300s)
  (order, opens) = each(("TOot", true), ("OTot", true), ("TOto", false), ("OTto", false))
  tab = open_touch_screen()
  for button in ["How to play", "Chord book", "Tune book"] {
    tap(tab, button, order: order)
    expect (tab.count(css("dialog")) == 1) == opens
    if opens { tab.click("Close") }
  }
}
