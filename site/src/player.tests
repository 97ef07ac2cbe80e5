import math { tau }
import ./air { ticks_per_second }
import ./hand { overhead, reach }
import ./slat { Cord, Slat }
import ./stirring { circles }

fn harmonic(player: Player) -> Int {
  if player.whirl.sound() is some(:note(note)) { note.harmonic } else { 0 }
}

// The harmonics that sound along this path, each once for as long as it lasts, with 0 for silence.
fn sung(edit player: Player, path: [Vector?]) -> List<Int> {
  var heard: List<Int> = [harmonic(player)]
  for place in path {
    player.tick(place)
    if heard.last() != harmonic(player) { heard.push(harmonic(player)) }
  }

  heard
}

fn held(path: [Vector]) -> List<Vector?> { path.map(place => some(place)) }
fn let_go(seconds: Int) -> List<Vector?> { List.filled(seconds * ticks_per_second, none) }

test "fast circles climb through every note in turn, and it coasts back down through them" {
  var player = Player(:tube(:short))
  expect sung(edit player, held(circles(3.6, 6))) == [0, 2, 3, 4, 5, 6, 7, 8]
  down = sung(edit player, let_go(12))
  expect down.starts_with([8, 7, 6, 5, 4, 3, 2]) and down.last() == 0
}

test "the swing settles at the hand's pace, whichever way and however wide the circles are" {
  pace = each(1.0, -1.4, 2.2, -3.0)
  var player = Player(:tube(:short))
  _ = sung(edit player, held(circles(pace, 10, radius: each(20.0, 60.0, 120.0))))
  expect F64(player.whirl.airspeed).is_near(pace.abs() * tau * 130.0, 50.0)
  expect player.streak.is_steady() and (player.whirl.rate > 0.0) == (pace > 0.0)
}

test "momentum takes time to build, however wildly she starts" {
  var player = Player(:tube(:short))
  _ = sung(edit player, held(circles(each(3.0, 5.0, 8.0), 1, radius: reach)))
  expect harmonic(player) <= 2
}

test "slow circles, a flick and a straight shake make no sound" {
  flick = List.filled(480, overhead - Vector { x: reach })
  shake = circles(3.0, 6, radius: reach).map(place => Vector { x: place.x, y: overhead.y })
  var player = Player(:tube(:short))
  expect sung(edit player, held(each(circles(0.6, 10), flick, shake))) == [0]
}

test "a tube that she picks up as she lets go just hangs there" {
  var player = Player(:tube(:long))
  _ = sung(edit player, held(circles(3.0, 4)))
  player.pick_up(:tube(:long))
  expect sung(edit player, let_go(5)) == [0] and player.whirl.airspeed == 0
}

fn cord_of(player: Player) -> Cord { player.whirl.cord else panic("she's swinging a slat") }

test "a slat that's left hanging stays half wound, and goes on the same way when it's swung again" {
  var player = Player(:slat(each(Slat.all)))

  // She swings it until it has reversed once, and lets it run down.
  for place in circles(1.0, 20) {
    if cord_of(player).way == :backward { break }
    player.tick(place)
  }

  while player.whirl.sound() is not none { player.tick(overhead) }

  // It sways for over a minute before the air is quite still.
  _ = sung(edit player, let_go(120))
  left = cord_of(player)
  expect left.way == :backward and left.spin == 0 and 0.0 < left.winding().abs() < 1.0

  _ = sung(edit player, let_go(60))
  expect cord_of(player) == left
  for place in circles(1.0, 20) {
    if cord_of(player).way == :forward { break }
    player.tick(place)
  }

  expect cord_of(player).way == :forward and cord_of(player).winding() == -1.0
}

test "three counted turns are three whole turns of the instrument as it's drawn" {
  var player = Player(:tube(:middle)), radians = 0.0
  for place in circles(1.3, 9) {
    before = player.whirl.angle
    player.tick(place)
    radians = if player.streak.swept == 0 {
      0.0
    } else {
      radians + (player.whirl.angle - before).floor_mod(tau)
    }

    if player.streak.is_steady() { break }
  }

  expect player.streak.is_steady() and (radians / tau).is_near(3.0, 0.01)
}

test "an even hand is steady within six seconds, and stays so" {
  pace = F64(each(10..30)) / 10.0
  var player = Player(:slat(:bull))
  for tick, place in circles(pace, 12) {
    player.tick(place)
    if tick > 6 * ticks_per_second { expect player.streak.is_steady() }
  }
}

test "an uneven hand can still make three steady turns" {
  var player = Player(:tube(:short)), steady_ticks = 0
  for place in circles(1.4, 10, wobble: 0.12) {
    player.tick(place)
    if player.streak.is_steady() { steady_ticks += 1 }
  }

  expect steady_ticks > 3 * ticks_per_second
}

test "no pointer can pull her hand far out of reach" (jumps: List<(i16, i16, u8)>) {
  var player = Player(:slat(:hornet))
  for (x, y, ticks) in jumps {
    for _ in 0..Int(ticks) {
      player.tick(Vector { x: F64(x), y: F64(y) })
      expect (player.hand.position - overhead).length() < reach + 1.0
      expect player.whirl.angle.is_finite()
    }
  }
}
