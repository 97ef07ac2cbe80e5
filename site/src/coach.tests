import test_tabs { wait }
import ./band { stack, stir }
import ./gestures { coach, open_page }
import ./notes { Pitch }

const resting = Control()
const keys = swinging_by_keys()
const g4 = Pitch { letter: :g, octave: 4 }

fn swinging_by_keys() -> Control {
  var control = Control()
  control.speed_up()
  control
}

test "a slat's step is coached from silence up to a steady growl" {
  urging = Advice { words: "Steady! Press H and Ines will take it.", urges_handover: true }
  winding = say("Keep going until the cord turns it back.")
  (step, growling, when_steady) = each(
    (Step.give(:growl(:bull)), say("Hold the growl."), urging),
    (Step.wind(:bull), winding, winding),
  )
  var band = Band(:slat(:hornet))
  expect advice(band, resting, none, step) == say("Pick a starred instrument.")
  band.pick_up(:slat(:bull))
  expect advice(band, resting, none, step) == say("Press and hold, then draw circles to swing it.")
  expect advice(band, keys, none, step) == say("Faster for the growl.")
  stir(edit band, 1.0, 2)
  expect advice(band, keys, none, step) == growling
  expect advice(band, keys, :refused(:unsteady(0)), step).words.starts_with("Not yet!")
  stir(edit band, 1.0, 7)
  expect advice(band, keys, :refused(:unsteady(0)), step) == when_steady
  expect advice(band, resting, none, step)
    == say("It's coasting. Take hold again to keep it going.")
}

test "a full band matters only to a step that gives" {
  var band = Band(:tube(:short))
  for _ in Friend.all { stack(edit band, :tube(:short), 1.0) }
  stir(edit band, 1.4, 9)
  expect advice(band, keys, none, :hold(g4)) == say("Hold G4.")
  expect advice(band, keys, none, :give(:note(g4))) == say("Tap a friend to free a hand.")
}

test "a first swing is coached toward a sound, and then toward three steady turns" with test_tabs {
  (instrument, once_sounding) = each(
    ("Short tube", "Faster is higher. Hold one note for three steady turns."),
    ("Bull", "Hear the cord wind up. Keep the pace for three steady turns."),
  )
  tab = open_page()
  tab.click(instrument)
  tab.press("up")
  wait(500ms)
  expect coach(tab) == "Keep circling. It takes some speed to make a sound."
  wait(2500ms)
  expect coach(tab) == once_sounding
}
