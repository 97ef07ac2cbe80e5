import ./attempt { hear, singing }

fn first_steps(slips: Int, steps: Int = 5) -> Attempt {
  var played = Attempt(:first_steps)
  for label in ["E5", "G5", "C6"][..slips] { hear(edit played, singing(label), 480) }
  for label in ["C4", "G4", "C5", "G4", "C4"][..steps] { hear(edit played, singing(label), 240) }
  played
}

test "only a finished tune is recorded, with its fewest slips" {
  var bests = Bests()
  bests.record(first_steps(0, steps: 4))
  expect bests.of(:first_steps) is none
  for (slips, best) in [(2, 2), (3, 2), (1, 1), (0, 0), (1, 0)] {
    bests.record(first_steps(slips))
    expect bests.of(:first_steps) == best
  }

  expect json.encode(bests) == `{"fewest_slips":[["first_steps",0]]}`
}
