test "the short tube is silent below 6.6 m/s, and then climbs a harmonic every 3.3" {
  expect Tube.short.harmonic_at(659) is none
  expect Tube.short.harmonic_at(660) == 2
  expect Tube.short.harmonic_at(989) == 2
  expect Tube.short.harmonic_at(990) == 3
  expect Tube.short.harmonic_at(2640) == 8
  expect Tube.short.harmonic_at(9000) == 8
}

test "the long tube's fifth harmonic is concert A" { expect Tube.long.hertz_of(5) == 440 }
