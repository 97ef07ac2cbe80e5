import ./band { stack, stir }
import ./stirring { circles }

test "nothing is heard until something is swung" {
  expect mix_of(Band(:tube(:long)), :wide).voices.all(voice => voice is none)
}

test "her own note wavers both ways in each turn, and wheels from one ear to the other" {
  var band = Band(:tube(:short)), voices = List<Voice>()
  stir(edit band, 2.0, 6)
  for place in circles(2.0, 1) {
    band.tick(place)
    voices.extend(mix_of(band, :wide).voices.filter_map(voice => voice))
  }

  for ear in Ear.all {
    cents = voices.map(voice => voice.heard_by(ear).cents())
    expect 15.0 < (cents.max() else 0.0) < 50.0 and -50.0 < (cents.min() else 0.0) < -15.0
  }

  expect voices.any(voice => voice.left.loudness > 2.0 * voice.right.loudness)
  expect voices.any(voice => voice.right.loudness > 2.0 * voice.left.loudness)
}

test "each friend is heard on the side where she stands" {
  var band = Band(:tube(:short))
  for pace in [1.0, 1.4] { stack(edit band, :tube(:short), pace) }
  for _ in 0..240 { band.tick(none) }
  [none, some(ines), some(kofi), none, none] = mix_of(band, :wide).voices else panic("not two")
  expect ines.hertz == 264.0 and ines.left.loudness > ines.right.loudness
  expect kofi.hertz == 396.0 and kofi.right.loudness > kofi.left.loudness
}
