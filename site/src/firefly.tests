import test_tabs { BrowserTab, css, wait }
import ./air { ticks_per_second }
import ./gestures { choose, coach, numbers_in, open_page, text_of }
import ./hand { Target, smoothly_to }
import ./instrument { instruments }
import ./pointer { Pointer, take_hold }
import ./stirring { circles }

test "circles at the firefly's pace make the sound that it's leading to, either way round" {
  (instrument, way) = (each(instruments), each(1.0, -1.0))
  for sound in instrument.sounds() {
    var player = Player(instrument)
    for tick, place in circles(way * pace_for(sound), 9, radius: 50.0) {
      player.tick(smoothly_to(place))
      if tick >= 7 * ticks_per_second { expect player.whirl.sound() == sound }
    }
  }
}

// How many times the firefly turns back while her hand follows this path.
fn reversals(edit firefly: Firefly, edit player: Player, path: [Target?]) -> Int {
  var count = 0
  for target in path {
    was_clockwise = firefly.is_clockwise
    player.tick(target)
    firefly.tick(player, none)
    if firefly.is_clockwise != was_clockwise { count += 1 }
  }

  count
}

test "it turns once to go her way round, and is clockwise again when the swing has died down" {
  (instrument, pace) = (each(instruments), each(1.0, 2.5, -1.0, -2.5))
  for start in 0..ticks_per_second by 20 {
    var firefly = Firefly {}, player = Player(instrument)
    path = circles(pace, 6, wobble: 0.2)[start..].map(place => some(smoothly_to(place)))
    expected = if pace < 0.0 { 1 } else { 0 }
    expect reversals(edit firefly, edit player, path) == expected
    expect reversals(edit firefly, edit player, List.filled(ticks_per_second, none)) == 0
    expect reversals(edit firefly, edit player, List.filled(30 * ticks_per_second, none))
      == expected
  }
}

fn drawn_degrees(tab: BrowserTab) -> F64 { numbers_in(tab, ".firefly", "transform")[2] }

// The clockwise turns a second that it's drawn to make.
fn drawn_pace(tab: BrowserTab) -> Text {
  var degrees = 0.0
  for _ in 0..20 {
    before = drawn_degrees(tab)
    wait(100ms)
    degrees += (drawn_degrees(tab) - before + 180.0).floor_mod(360.0) - 180.0
  }

  (degrees / 720.0).to_fixed(2)
}

test "it's drawn at the due step's pace, if her instrument can do the step" with test_tabs {
  set_time_limit(120s)
  tab = open_page()
  expect tab.count(css(".firefly")) == 0
  choose(tab, :first_steps)
  expect drawn_pace(tab) == "1.01"
  tab.press("up")
  wait(6s)
  expect drawn_pace(tab) == "1.41"
  choose(tab, :storm)
  expect tab.count(css(".firefly")) == 0
  tab.click("Bull")
  expect drawn_pace(tab) == "1.00"
}

test "it's drawn going anticlockwise when she does" with test_tabs {
  set_time_limit(120s)
  tab = open_page()
  choose(tab, :taps)
  var pointer = take_hold(tab)
  expect pointer.circle_until(-2.0, 10s, () => text_of(tab, "#sound") != "Silent")
  before = drawn_degrees(tab)
  wait(200ms)
  expect (before - drawn_degrees(tab)).floor_mod(360.0).is_near(1.41 * 72.0, 3.0)
}

test "it takes the place of the ring's dot, but reduced motion leaves it out" with test_tabs {
  tab = open_page()
  choose(tab, :taps)
  expect tab.is_visible(css(".firefly")) and not tab.is_visible(css(".ghost-pointer"))
  tab.set_reduced_motion(true)
  expect not tab.is_visible(css(".firefly")) and tab.is_visible(css(".ghost-pointer"))
}

// Keeps the pointer on the ring beside the firefly, for as long as there is one.
fn follow_firefly(edit pointer: Pointer) {
  tab = copy pointer.tab
  expect pointer.steer_until(_ => drawn_degrees(tab).to_radians(), 20s, () => {
    tab.count(css(".firefly")) == 0
  })
}

test "following it plays Hill call with no slips, and the long tube's C4 does for another tune"
    with test_tabs {
  set_time_limit(300s)
  tab = open_page()
  choose(tab, :hill_call)
  tab.click("Long tube")
  var pointer = take_hold(tab)
  follow_firefly(edit pointer)
  expect tab.is_visible("You played Hill call with no slips.")

  tab.press_in("Tune book", "enter")
  tab.press_in("First steps", "enter")
  expect text_of(tab, ".rack .needed") == "Long | Short"
  follow_firefly(edit pointer)
  expect text_of(tab, ".steps .done") == "C4" and coach(tab) == "Pick a starred instrument."
}
