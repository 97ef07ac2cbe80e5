import ./hand { smoothly_to }
import ./instrument { Instrument }
import ./notes { notes_of }
import ./player { Player }
import ./slat { Slat }
import ./stirrer { Stirrer }
import ./stirring { circles }
import ./tube { Harmonic, Tube }

fn swinging(instrument: Instrument, level: Harmonic) -> Whirl {
  var player = Player(instrument), keys = Stirrer { level }
  for _ in 0..9 * ticks_per_second {
    keys.tick(instrument)
    player.tick(keys.target())
  }

  player.whirl
}

pub fn singing(label: Str, tube: Tube = :short) -> Whirl {
  note = notes_of(tube).first_where(it => it.label() == label) else panic("it has no {label}")
  swinging(:tube(tube), note.harmonic)
}

fn silence() -> Whirl { Whirl(:tube(:short)) }
fn sound_of(whirl: Whirl) -> Sound { whirl.sound() else panic("it should be sounding") }
fn score(attempt: Attempt) -> (Int, Int) { (attempt.steps_done, attempt.slips) }

pub fn hear(edit attempt: Attempt, whirl: Whirl, ticks: Int) {
  for _ in 0..ticks { attempt.tick(whirl, whirl) }
}

// Keeps a slat growling up to its next reversal.
fn wind(edit attempt: Attempt, slat: Slat) {
  var whirl = swinging(:slat(slat), 3)
  loop {
    before = whirl
    whirl.keep_up()
    attempt.tick(before, whirl)
    if whirl.cord?.way != before.cord?.way { return }
  }
}

test "a note takes one unbroken second, on any tube that has it" {
  var attempt = Attempt(:first_steps)
  c4 = singing("C4", tube: each(Tube.short, Tube.long))
  hear(edit attempt, c4, 239)
  hear(edit attempt, each(silence(), singing("G4")), 1)
  expect attempt.fill() == 0.0
  hear(edit attempt, c4, 120)
  expect attempt.fill() == 0.5
  hear(edit attempt, c4, 119)
  expect score(attempt) == (0, 0)
  hear(edit attempt, c4, 1)
  expect score(attempt) == (1, 0) and attempt.fill() == 0.0
}

test "another note, even the same letter, is one slip after two seconds, however long it lasts" {
  var attempt = Attempt(:first_steps)
  hear(edit attempt, singing("C5"), 479)
  expect score(attempt) == (0, 0)
  hear(edit attempt, singing("C5"), 1)
  expect score(attempt) == (0, 1)
  hear(edit attempt, singing("C5"), 2000)
  expect score(attempt) == (0, 1)
  hear(edit attempt, singing("E5"), 480)
  hear(edit attempt, singing("C5"), 480)
  expect score(attempt) == (0, 3)
}

test "the note that she has just done is a slip only if it breaks off and comes back" {
  var attempt = Attempt(:first_steps)
  hear(edit attempt, singing("C4"), 2000)
  expect score(attempt) == (1, 0)
  hear(edit attempt, each(silence(), singing("G4")), 1)
  hear(edit attempt, singing("C4"), 480)
  expect score(attempt) == (1, 1)
}

test "silence, growls and the note to be given are no slips, and only that note can be given" {
  var attempt = Attempt(:piper)
  g3 = singing("G3", tube: :middle)
  for whirl in [silence(), swinging(:slat(:bull), 3), g3] { hear(edit attempt, whirl, 2000) }
  attempt.give(sound_of(singing("G4", tube: :middle)))
  expect score(attempt) == (0, 0)
  attempt.give(sound_of(g3))
  expect score(attempt) == (1, 0)
  hear(edit attempt, g3, 480)
  expect score(attempt) == (1, 1)
}

test "giving away a note that should be held does nothing" {
  var attempt = Attempt(:first_steps)
  attempt.give(sound_of(singing("C4")))
  expect score(attempt) == (0, 0)
}

test "only the slat that's named can be wound or given, and a note is a slip meanwhile" {
  var attempt = Attempt(:storm)
  wind(edit attempt, :hornet)
  hear(edit attempt, singing("C4"), 480)
  expect score(attempt) == (0, 1)
  for expected in [1, 2, 2] {
    wind(edit attempt, :bull)
    expect attempt.steps_done == expected
  }

  attempt.give(:growl(:hornet))
  expect attempt.steps_done == 2
  attempt.give(:growl(:bull))
  wind(edit attempt, :hornet)
  expect score(attempt) == (4, 1)
}

test "a slat that reverses while it only flutters isn't wound" {
  var attempt = Attempt(:storm), player = Player(:slat(:bull)), reversals = 0
  for place in circles(0.3, 60) {
    before = player.whirl
    player.tick(smoothly_to(place))
    attempt.tick(before, player.whirl)
    expect player.whirl.sound() is none
    if player.whirl.cord?.way != before.cord?.way { reversals += 1 }
  }

  expect reversals > 0 and score(attempt) == (0, 0)
}

test "restarting the timings delays a step and a slip, and makes no new slip of an old note" {
  (label, ticks, expected) = each(("C4", 240, (1, 0)), ("C5", 480, (0, 1)))
  var attempt = Attempt(:first_steps)
  hear(edit attempt, singing(label), ticks - 1)
  attempt.restart_timings()
  hear(edit attempt, singing(label), ticks - 1)
  expect score(attempt) == (0, 0)
  hear(edit attempt, singing(label), 1)
  expect score(attempt) == expected
  attempt.restart_timings()
  hear(edit attempt, singing(label), 2000)
  expect score(attempt) == expected
}

test "a tune is finished by its last step, and nothing counts after that" {
  var attempt = Attempt(:first_steps)
  for label in ["C4", "G4", "C5", "G4", "C4"] {
    expect not attempt.is_finished()
    hear(edit attempt, singing(label), 240)
  }

  hear(edit attempt, singing("E5"), 2000)
  expect attempt.is_finished() and score(attempt) == (5, 0)
}
