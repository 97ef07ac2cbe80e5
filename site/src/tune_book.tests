import test_tabs { BrowserTab, becomes_true, css, open_blank_tab, wait }
import ./gestures {
  aim_for, choose, coach, is_green, kept, open_page, play_keys, rung, stack, text_of,
}

with test_tabs

fn done(tab: BrowserTab) -> Int { tab.count(css(".steps .done")) }
fn due_step(tab: BrowserTab) -> Text { text_of(tab, ".steps .due") }

test slips_in_words {
  0 => "no slips"
  1 => "1 slip"
  2 => "2 slips"
}

test "a finished tune goes in the book, and a worse try after a reload leaves its best" {
  set_time_limit(240s)
  tab = open_page()
  choose(tab, :first_steps)
  expect text_of(tab, ".steps li") == "C4 | G4 | C5 | G4 | C4" and text_of(tab, "#goal") == ""
  tab.press("up")
  expect coach(tab) == "Faster for C4."
  wait(2600ms)
  expect coach(tab) == "Hold C4."
  wait(3400ms)
  expect coach(tab) == "Faster for G4." and is_green(tab) and text_of(tab, ".coach.ready") == ""
  expect done(tab) == 1 and text_of(tab, "#tune") == "First steps no slips"
  expect due_step(tab) == "G4" and text_of(tab, ".steps .next") == "C5"
  play_keys(tab, ["up", "up", "down", "down"])
  expect tab.is_visible("You played First steps with no slips.")
  expect text_of(tab, "#finished") == "1/5" and text_of(tab, "#goal") == "Try for Open fifth"
  expect rung(tab) == "C4" and tab.count(css(".cheering")) == 4
  wait(3s)
  expect tab.count(css(".cheering")) == 0

  tab.reload()
  choose(tab, :first_steps)
  aim_for(tab, 3)
  wait(10s)
  expect done(tab) == 0 and text_of(tab, "#tune") == "First steps 1 slip"
  expect coach(tab) == "Slower for C4."
  play_keys(tab, ["down", "up", "up", "down", "down"])
  expect tab.is_visible("You played First steps with 1 slip.")
  expect text_of(tab, "#finished") == "1/5"
  tab.click("Tune book")
  expect text_of(tab, ".found") == "First steps (short tube) C4, G4, C5, G4, C4 Best: no slips"
}

test "the friends' notes make no step and no slip, and a tune leaves them sounding" {
  set_time_limit(240s)
  tab = open_page()
  for harmonic in 2..=5 { stack(tab, "Short tube", harmonic) }
  choose(tab, :first_steps)
  wait(10s)
  expect done(tab) == 0 and text_of(tab, "#tune") == "First steps no slips"
  expect kept(tab) == ["C4", "G4", "C5", "E5"]

  choose(tab, :piper)
  expect coach(tab) == "Tap a friend to free a hand."
  tab.click("Stop Otto's E5")
  expect coach(tab) == "Pick a starred instrument." and text_of(tab, ".rack .needed") == "Middle"
  expect tab.count(css(".firefly")) == 0
}

test "a note is given only when a friend accepts it, and chords are still found" {
  set_time_limit(240s)
  tab = open_page()
  choose(tab, :piper)
  tab.click("Middle tube")
  play_keys(tab, ["up"])
  tab.press("h")
  expect coach(tab).starts_with("Not yet!") and due_step(tab) == "give G3"
  wait(7s)
  expect text_of(tab, ".coach.ready") == "Steady! Press H and Ines will take it."
  tab.press("h")
  expect text_of(tab, "#ines .stop") == "G3" and due_step(tab) == "give D4"
  stack(tab, "Middle tube", 3)
  aim_for(tab, 4)
  wait(5s)
  tab.press("up")
  wait(5s)
  expect due_step(tab) == "D5" and text_of(tab, "#tune") == "Piper no slips"
  expect tab.stored(:local, "chord-book") == `{"found":["g_major"]}`
}

test "her own Bull's reversals are steps, and a friend's aren't" {
  set_time_limit(240s)
  tab = open_page()
  choose(tab, :storm)
  tab.click("Bull")
  tab.press("up")
  for steps, time in [3s, 5s, 6s] {
    wait(time)
    expect done(tab) == steps
  }

  tab.press("h")
  expect text_of(tab, "#ines .stop") == "growl" and due_step(tab) == "wind Hornet"
  choose(tab, :storm)
  wait(20s)
  expect done(tab) == 0 and kept(tab) == ["growl"]
}

test "a note fills as it's held, hiding the tab empties it, and leaving keeps her swing" {
  set_time_limit(120s)
  tab = open_page()
  tab.set_frame_rate(30)
  choose(tab, :first_steps)
  tab.press("up")
  expect becomes_true(5s, () => rung(tab) == "C4")
  wait(500ms)
  expect (tab.attribute(css(".due i"), "style") else "").starts_with("width: 5")
  tab.hide()
  wait(5s)
  tab.show()
  wait(800ms)
  expect done(tab) == 0
  wait(400ms)
  expect done(tab) == 1

  tab.click("Leave tune")
  wait(2s)
  expect rung(tab) == "C4" and text_of(tab, "#goal") == "Try for Open fifth"
  expect text_of(tab, "#finished") == "0/5" and tab.stored(:local, "tune-book") is none
}

test "a note counts only from when the tune starts, and a chord or a reload abandons it" {
  set_time_limit(120s)
  tab = open_page()
  tab.press("up")
  wait(6s)
  choose(tab, :first_steps)
  wait(800ms)
  expect done(tab) == 0 and rung(tab) == "C4"
  wait(400ms)
  expect done(tab) == 1
  if each(true, false) {
    tab.reload()
  } else {
    tab.click("Chord book")
    tab.click("Open fifth")
  }

  expect text_of(tab, "#tune") == "" and text_of(tab, "#goal") == "Try for Open fifth"
  expect text_of(tab, "#finished") == "0/5"
}

test "a tune can be chosen and left by the keys alone" {
  tab = open_page()
  tab.press_in("Tune book", "enter")
  tab.press_in("Taps", "enter")
  expect due_step(tab) == "G4"
  tab.press_in("Leave tune", "enter")
  expect due_step(tab) == "" and tab.is_focused("Tune book")
}

test "a damaged tune book is an empty one" {
  (stored, expected) = each(
    (`{"fewest_slips":[["taps",2],["storm",0]]}`, "2/5"),
    (`{"fewest_slips":[["taps",-1]]}`, "0/5"),
    (`{"fewest_slips":[["nonsense"`, "0/5"),
  )
  tab = open_blank_tab()
  tab.store(:local, "tune-book", stored)
  tab.visit("/")
  expect text_of(tab, "#finished") == expected
}

test "the stars mark the due step's instruments and its one rung, and then the chord's again" {
  (tune, starred, rungs) = each(
    (Tune.first_steps, "Long | Short", "C4"),
    (Tune.taps, "Middle | Short", "G4"),
    (Tune.piper, "Middle", ""),
    (Tune.storm, "Bull", ""),
  )
  tab = open_page()
  choose(tab, tune)
  expect text_of(tab, ".rack .needed") == starred and text_of(tab, ".ladder .needed") == rungs
  tab.click("Leave tune")
  expect text_of(tab, ".ladder .needed") == "C4 | G4 | C5 | G5 | C6"
}

test "the same keys make the same sounds and handovers, with a tune or without" {
  set_time_limit(240s)
  (plain, tuneful) = (open_page(), open_page())
  choose(tuneful, :first_steps)
  for key in ["up", "h", "up", "h", "up", "up", "up", "down", "down", "x"] {
    plain.press(key)
    tuneful.press(key)
    wait(4s)
    expect text_of(plain, "#sound, .stop") == text_of(tuneful, "#sound, .stop")
  }

  expect text_of(tuneful, "#finished") == "1/5"
}

test "two tabs that play a tune at once keep the better score, though the worse comes last" {
  set_time_limit(240s)
  (better, worse) = (open_page(), open_page())
  for tab in [better, worse] { choose(tab, :first_steps) }
  aim_for(better, 2)
  aim_for(worse, 3)
  wait(6s)
  play_keys(worse, ["down"])
  for key in ["up", "up", "down", "down"] {
    better.press(key)
    wait(500ms)
    play_keys(worse, [key])
  }

  expect worse.is_visible("You played First steps with 1 slip.")
  expect worse.stored(:local, "tune-book") == `{"fewest_slips":[["first_steps",0]]}`
}
