import ./air { ticks_per_second }
import ./hand { smoothly_to }
import ./instrument { instruments }
import ./notes { Note }
import ./stirring { change_of_pace, circles, harmonic_of }
import ./tube { Tube }

pub fn stir(edit band: Band, pace: F64, seconds: Int) {
  for place in circles(pace, seconds) { band.tick(smoothly_to(place)) }
}

pub fn rest(edit band: Band, seconds: Int) {
  for _ in 0..seconds * ticks_per_second { band.tick(none) }
}

// Stirs until the swing is steady, and hands it over.
pub fn stack(edit band: Band, instrument: Instrument, pace: F64) {
  band.pick_up(instrument)
  stir(edit band, pace, 9)
  _ = band.hand_over() catch _ { panic("the swing should have been steady") }
}

fn short(harmonic: u8) -> Sound { :note(Note { tube: :short, harmonic }) }

test "a handover is refused until three steady turns have been made" {
  var band = Band(:tube(:short)), refusals = List<Refusal>()
  for place in circles(1.0, 9) {
    band.tick(smoothly_to(place))
    _ = band.hand_over() catch refusal {
      if refusals.last() != refusal { refusals.push(refusal) }
      continue
    }

    break
  }

  expect refusals == [:silent, :unsteady(0), :unsteady(1), :unsteady(2)]
  expect band.kept_by(:ines) == short(2)
  expect band.hand_over() fails Refusal.silent
}

test "four friends hold four sounds for as long as they're left, and a fifth is refused" {
  var band = Band(:tube(:short))
  for pace in [1.0, 1.4, -2.2] { stack(edit band, :tube(:short), pace) }
  stack(edit band, :slat(:bull), 1.5)
  rest(edit band, 60)
  expect Friend.all.filter_map(friend => band.kept_by(friend))
    == [short(2), short(3), short(5), :growl(:bull)]

  stir(edit band, 1.5, 9)
  expect band.hand_over() fails Refusal.nobody_free
}

test "a friend who's stopped is free at once, and soon puts her tube down" {
  var band = Band(:tube(:short))
  for pace in [3.6, 1.4] { stack(edit band, :tube(:short), pace) }
  band.stop(:ines)
  expect band.next_free() == :ines and band.part_of(:ines) is not none
  rest(edit band, 5)
  expect band.part_of(:ines) is none and band.kept_by(:kofi) == short(3)
}

// A slow model of holding on, which goes a rung at a time. It has 0 for silence.
fn modeled_harmonic(tube: Tube, before: Int, airspeed: Int) -> Int {
  if airspeed < 2 * tube.airspeed_per_harmonic { return 0 }
  var harmonic = max(before, 2)
  while harmonic < 8 and airspeed >= (harmonic + 1) * tube.airspeed_per_harmonic { harmonic += 1 }
  while harmonic * tube.airspeed_per_harmonic - airspeed > 100 { harmonic -= 1 }
  harmonic
}

test "her tube follows the model of holding on, however her pace changes" (paces: [i8; 8]) {
  for tube in Tube.all {
    var band = Band(:tube(tube)), modeled = 0
    for place in paces.flat_map(pace => circles(1.0 + F64(pace).abs() / 50.0, 3)) {
      band.tick(smoothly_to(place))
      modeled = modeled_harmonic(tube, modeled, band.player.whirl.airspeed)
      expect harmonic_of(band.player.whirl) == modeled
    }
  }
}

test "a friend's tube follows the model of holding on as it winds down" {
  tube = each(Tube.all)
  var band = Band(:tube(tube)), modeled = 8
  stack(edit band, :tube(tube), 3.6)
  band.stop(:ines)
  while band.part_of(:ines) is some(part) {
    modeled = modeled_harmonic(tube, modeled, part.whirl.airspeed)
    expect harmonic_of(part.whirl) == modeled
    band.tick(none)
  }

  expect modeled == 0
}

test "a friend's slat goes on winding up and reversing" {
  var band = Band(:slat(:hornet)), reversals = 0
  stack(edit band, :slat(:hornet), 2.0)
  for _ in 0..10 * ticks_per_second {
    way = band.part_of(:ines)?.whirl.cord?.way
    band.tick(none)
    if band.part_of(:ines)?.whirl.cord?.way != way { reversals += 1 }
  }

  expect reversals >= 3
}

// Swings steadily for ten seconds and `late` ticks more, and then at `pace` until `is_over`.
fn lurch(instrument: Instrument, late: Int, pace: F64, is_over: fn(Int) -> Bool) -> Band {
  change = 10 * ticks_per_second + late
  var band = Band(instrument)
  for tick, place in change_of_pace(change, pace) {
    if tick == change { expect band.can_hand_over() }
    if tick >= change and is_over(band.player.whirl.airspeed) { break }
    band.tick(smoothly_to(place))
  }

  band
}

test "a Hornet that has lurched up to 11.5 m/s is refused, wherever in a turn it began" {
  for late in 0..ticks_per_second {
    var band = lurch(:slat(:hornet), late, 3.0, airspeed => airspeed >= 1150)
    expect band.hand_over() fails Refusal.unsteady(0)
  }
}

test "a Bull that's braked to 8.5 m/s is refused, wherever in a turn it began" {
  for late in 0..ticks_per_second {
    var band = lurch(:slat(:bull), late, -2.0, airspeed => airspeed <= 850)
    expect band.hand_over() fails Refusal.unsteady(0)
  }
}

test "a Hornet that keeps its new pace is steady again" {
  for late in 0..ticks_per_second {
    var band = lurch(:slat(:hornet), late, 3.0, _ => false)
    expect band.hand_over() == :ines and band.kept_by(:ines) == Sound.growl(:hornet)
  }
}

test "a pause of a quarter of a second before she lets go isn't a lurch" {
  instrument = each(instruments)
  for late in 0..ticks_per_second by 4 {
    pause = 10 * ticks_per_second + late
    var band = Band(instrument)
    for place in change_of_pace(pause, 0.0)[..pause + ticks_per_second / 4] {
      band.tick(smoothly_to(place))
    }

    expect band.hand_over() == :ines
  }
}
