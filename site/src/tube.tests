test "the short tube is silent below 6.6 m/s, and then climbs a harmonic every 3.3" {
  expect Tube.short.harmonic_at(659) is none
  expect Tube.short.harmonic_at(660) == 2
  expect Tube.short.harmonic_at(989) == 2
  expect Tube.short.harmonic_at(990) == 3
  expect Tube.short.harmonic_at(2640) == 8
  expect Tube.short.harmonic_at(9000) == 8
}

// The harmonic at each of these airspeeds in turn, from silence, with 0 for silence.
fn sung_through(tube: Tube, airspeeds: [Airspeed]) -> List<Int> {
  var harmonic: Harmonic? = none, heard = List<Int>()
  for airspeed in airspeeds {
    harmonic = tube.harmonic_after(harmonic, airspeed)
    heard.push(harmonic else 0)
  }

  heard
}

test "a note holds on to exactly 1 m/s below where it comes in, and comes back no sooner" {
  expect sung_through(:long, [2199, 2200, 2100, 2099]) == [4, 5, 5, 4]
  expect sung_through(:middle, [3280, 3180, 3179]) == [8, 8, 7]
  expect sung_through(:short, [990, 890, 889, 989, 990]) == [3, 3, 2, 2, 3]
}

test "the note under it holds on in the same way, even after a sudden drop" {
  expect sung_through(:short, [1320, 1219, 890, 889]) == [4, 3, 3, 2]
  expect sung_through(:short, [9000, 890]) == [8, 3]
  expect sung_through(:short, [9000, 889]) == [8, 2]
}

test "the lowest note doesn't hold on, and silence forgets the note" {
  (tube, lowest) = each((Tube.long, 880), (Tube.middle, 820), (Tube.short, 660))
  expect sung_through(tube, [lowest - 1, lowest, lowest - 1]) == [0, 2, 0]
  expect sung_through(tube, [9000, 0, tube.threshold(3) - 1]) == [8, 0, 2]
}

test "the long tube's fifth harmonic is concert A" { expect Tube.long.hertz_of(5) == 440 }
