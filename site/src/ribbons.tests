import ./ears { Heard }
import ./notes { Note }

// The left ear hears this a hundred cents sharp and loud, and the right ear in tune and faint.
fn long_tube(harmonic: u8) -> Voice {
  Voice {
    sound: :note(Note { tube: :long, harmonic }),
    hertz: 88.0 * F64(harmonic),
    strength: 1.0,
    left: Heard { pitch: 1.059463, loudness: 1.0 },
    right: Heard { loudness: 0.25 },
  }
}

fn hear(edit trail: Trail, voice: Voice?, samples: Int) {
  for _ in 0..samples { trail.add(Mix { voices: [voice, none, none, none, none] }) }
}

test "each note is a ribbon of its own, at its own height, with the newest nearest her" {
  var trail = Trail()
  hear(edit trail, long_tube(2), 10)
  hear(edit trail, none, 3)
  hear(edit trail, long_tube(2), 5)
  hear(edit trail, long_tube(4), 7)
  ribbons = trail.ribbons(:right, :wide)
  expect ribbons.map(ribbon => ribbon.knots.size) == [7, 5, 10]
  expect ribbons.map(ribbon => ribbon.knots[0].place.x.round()) == [0.0, 45.0, 96.0]

  // An octave is 1 / log2(6) of the way up a sky that runs from -105 to -365.
  expect ribbons.map(ribbon => ribbon.knots[0].place.y.round()) == [-206.0, -105.0, -105.0]
}

test "each side shows its own ear's pitch and loudness" {
  var trail = Trail()
  hear(edit trail, long_tube(2), 20)
  (left, right) =
    (trail.ribbons(:left, :wide)[0].knots[10], trail.ribbons(:right, :wide)[0].knots[10])
  expect left.place.x == -right.place.x and left.place.x < 0.0
  expect left.place.y.is_near(-125.0, 0.01) and right.place.y == -105.0
  expect left.radius.is_near(4.0 * right.radius, 1e-9)
}

test "the sky clears within three seconds of silence" {
  var trail = Trail()
  hear(edit trail, long_tube(2), 500)
  hear(edit trail, none, 90)
  expect trail.ribbons(:left, :tall).is_empty()
}
