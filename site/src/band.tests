import ./air { ticks_per_second }
import ./notes { Note }
import ./stirring { circles }

pub fn stir(edit band: Band, pace: F64, seconds: Int) {
  for place in circles(pace, seconds) { band.tick(place) }
}

pub fn rest(edit band: Band, seconds: Int) {
  for _ in 0..seconds * ticks_per_second { band.tick(none) }
}

// Stirs until the swing is steady, and hands it over.
pub fn stack(edit band: Band, instrument: Instrument, pace: F64) {
  band.pick_up(instrument)
  stir(edit band, pace, 9)
  _ = band.hand_over() catch _ { panic("the swing should have been steady") }
}

fn short(harmonic: u8) -> Sound { :note(Note { tube: :short, harmonic }) }

test "a handover is refused until three steady turns have been made" {
  var band = Band(:tube(:short)), refusals = List<Refusal>()
  for place in circles(1.0, 9) {
    band.tick(place)
    _ = band.hand_over() catch refusal {
      if refusals.last() != refusal { refusals.push(refusal) }
      continue
    }

    break
  }

  expect refusals == [:silent, :unsteady(0), :unsteady(1), :unsteady(2)]
  expect band.kept_by(:ines) == short(2)
  expect band.hand_over() fails Refusal.silent
}

test "four friends hold four sounds for as long as they're left, and a fifth is refused" {
  var band = Band(:tube(:short))
  for pace in [1.0, 1.4, -2.2] { stack(edit band, :tube(:short), pace) }
  stack(edit band, :slat(:bull), 1.5)
  rest(edit band, 60)
  expect Friend.all.filter_map(friend => band.kept_by(friend))
    == [short(2), short(3), short(5), :growl(:bull)]

  stir(edit band, 1.5, 9)
  expect band.hand_over() fails Refusal.nobody_free
}

test "a friend who's stopped is free at once, and soon puts her tube down" {
  var band = Band(:tube(:short))
  for pace in [3.6, 1.4] { stack(edit band, :tube(:short), pace) }
  band.stop(:ines)
  expect band.next_free() == :ines and band.part_of(:ines) is not none
  rest(edit band, 5)
  expect band.part_of(:ines) is none and band.kept_by(:kofi) == short(3)
}

test "a friend's slat goes on winding up and reversing" {
  var band = Band(:slat(:hornet)), reversals = 0
  stack(edit band, :slat(:hornet), 2.0)
  for _ in 0..10 * ticks_per_second {
    way = band.part_of(:ines)?.whirl.cord?.way
    band.tick(none)
    if band.part_of(:ines)?.whirl.cord?.way != way { reversals += 1 }
  }

  expect reversals >= 3
}
