import math { tau }
import ./air { tick_seconds, ticks_per_second }
import ./hand { overhead, reach, smoothly_to }
import ./instrument { instruments }
import ./slat { Cord, Slat }
import ./stirring { circles, grasped, harmonic_of }
import ./tube { Tube }
import ./vector { Vector, heading }

// The harmonics that sound along this path, each once for as long as it lasts, with 0 for silence.
fn sung(edit player: Player, path: [Target?]) -> List<Int> {
  var heard: List<Int> = [harmonic_of(player.whirl)]
  for target in path {
    player.tick(target)
    if heard.last() != harmonic_of(player.whirl) { heard.push(harmonic_of(player.whirl)) }
  }

  heard
}

fn held(path: [Vector]) -> List<Target?> { path.map(place => some(smoothly_to(place))) }
fn let_go(seconds: Int) -> List<Target?> { List.filled(seconds * ticks_per_second, none) }

test "fast circles climb through every note in turn, and it coasts back down through them" {
  var player = Player(:tube(each(Tube.all)))
  expect sung(edit player, held(circles(3.6, 6))) == [0, 2, 3, 4, 5, 6, 7, 8]
  down = sung(edit player, let_go(12))
  expect down.starts_with([8, 7, 6, 5, 4, 3, 2]) and down.last() == 0
}

test "the swing settles at the hand's pace, whichever way and however wide the circles are" {
  pace = each(1.0, -1.4, 2.2, -3.0)
  var player = Player(each(instruments))

  // It's near that pace in five seconds, but may then slip a turn before it falls into step.
  path = held(circles(pace, 18, radius: each(20.0, 60.0, 120.0)))
  _ = sung(edit player, path[..15 * ticks_per_second])
  expect sung(edit player, path[15 * ticks_per_second..]).size == 1

  // That's within 50 cm/s for the short tube.
  radians_a_second = F64(player.whirl.airspeed) / player.whirl.length()
  expect radians_a_second.is_near(pace.abs() * tau, 50.0 / 130.0)
  expect (player.whirl.rate > 0.0) == (pace > 0.0)
  expect player.streak.is_steady()
}

test "every note can be held with a pointer, at any frame rate from 15 up" {
  (tube, harmonic_wanted) = (each(Tube.all), each(2..=8))
  radians_a_second =
    (F64(harmonic_wanted) + 0.5) * F64(tube.airspeed_per_harmonic) / F64(tube.centimeters)
  for ticks_per_frame in 1..=ticks_per_second / 15 {
    places = List.filled_by(8 * ticks_per_second / ticks_per_frame, frame => {
      overhead + heading(radians_a_second * F64(frame * ticks_per_frame) * tick_seconds) * 55.0
    })

    var player = Player(:tube(tube))
    _ = sung(edit player, grasped(places[0], places, F64(ticks_per_frame)))
    expect harmonic_of(player.whirl) == harmonic_wanted and player.streak.is_steady()
  }
}

test "even circles don't flicker at any edge between two notes, at 15 frames a second or 60" {
  set_time_limit(120s)
  (tube, upper) = (each(Tube.all), each(3..=8))
  for (radius, ticks_per_frame) in [(20.0, 4), (50.0, 4), (50.0, 16), (reach, 4)] {
    // These paces are from under where the upper note gives way to over where it comes in.
    for airspeed in tube.threshold(upper) - 130..=tube.threshold(upper) + 110 by 20 {
      radians_a_frame = F64(airspeed * ticks_per_frame) / F64(tube.centimeters) * tick_seconds
      places = List.filled_by(30 * ticks_per_second / ticks_per_frame, frame => {
        overhead + heading(radians_a_frame * F64(frame)) * radius
      })

      var player = Player(:tube(tube))
      path = grasped(places[0], places, F64(ticks_per_frame))
      _ = sung(edit player, path[..20 * ticks_per_second])
      expect sung(edit player, path[20 * ticks_per_second..]).size == 1
      expect player.streak.is_steady()
    }
  }
}

// Moves the pointer for one second of a swing that starts from rest. Nothing may sound in the first
// half, and the air may never be as fast as at one turn a second, which gives the lowest note.
fn expect_a_slow_start(edit player: Player, place_at: fn(Int, Whirl) -> Vector) {
  for tick in 0..ticks_per_second {
    player.tick(smoothly_to(place_at(tick, player.whirl)))
    expect harmonic_of(player.whirl) <= if tick < ticks_per_second / 2 { 0 } else { 2 }
    expect F64(player.whirl.airspeed) < tau * player.whirl.length()
  }
}

test "momentum takes time to build, however wildly she starts" {
  var player = Player(each(instruments))
  path = circles(each(3.0, 5.0, 8.0, -2.0, -8.0), 1, radius: reach)
  expect_a_slow_start(edit player, (tick, _) => path[tick])
}

test "momentum takes time to build, even for a hand that always leads the tip" {
  var player = Player(each(instruments))
  lead = tau * F64(each(0..8)) / 8.0
  expect_a_slow_start(edit player, (_, whirl) => overhead + heading(whirl.angle + lead) * reach)
}

test "momentum takes time to build, wherever the pointer jumps" (jumps: [(i8, i8); 20]) {
  for instrument in instruments {
    var player = Player(instrument)
    expect_a_slow_start(edit player, (tick, _) => {
      (x, y) = jumps[tick / 12]
      overhead + Vector { x: F64(x), y: F64(y) }
    })
  }
}

test "an instrument that she picks up in mid swing gets none of the last one's momentum" {
  var player = Player(:tube(:short))
  path = circles(3.0, 5)
  _ = sung(edit player, held(path))
  player.pick_up(each(instruments))
  expect_a_slow_start(edit player, (tick, _) => path[tick])
}

test "a long tube that she picks up in mid circle comes to sing, wherever in a turn that was" {
  path = held(circles(1.0, 17, radius: 50.0))
  for change in 6 * ticks_per_second..7 * ticks_per_second by 4 {
    var player = Player(:tube(:short))
    _ = sung(edit player, path[..change])
    player.pick_up(:tube(:long))
    _ = sung(edit player, path[change..change + 10 * ticks_per_second])
    expect harmonic_of(player.whirl) == 2
  }
}

test "a flick or a straight shake makes no sound, in any direction" {
  along = heading(tau * F64(each(0..8)) / 8.0)
  flick = List.filled(480, overhead + along * reach)
  shake = circles(each(0.4, 1.0, 3.0), 6, radius: reach).map(place => overhead + along * place.x)
  for instrument in instruments {
    for path in [flick, shake] {
      var player = Player(instrument)
      expect sung(edit player, held(path)) == [0]
    }
  }
}

test "a shake that's only nearly straight isn't taken for circles" {
  (pace, height) = each((1.0, 0.1), (2.0, 0.08), (3.0, 0.05))
  var player = Player(:tube(each(Tube.all)))
  shake = circles(pace, 10)
    .map(place => overhead + Vector { x: place.x, y: (place.y - overhead.y) * height })
  expect sung(edit player, held(shake)) == [0]
}

test "a flick that curves makes no sound" {
  var player = Player(each(instruments))

  // It's half a circle in a fifth of a second, and then the pointer stays where it stopped.
  flick = circles(2.5, 1, radius: 120.0)[..48]
  expect sung(edit player, held(flick + List.filled(5 * ticks_per_second, flick[47]))) == [0]
}

// A place anywhere in the wide picture, or a little beyond it.
fn in_picture(x: i8, y: i8) -> Vector { overhead + Vector { x: 4.0 * F64(x), y: 2.5 * F64(y) } }

test "nothing that she does in a third of a second makes a sound" (moves: [(i8, i8); 10]) {
  places = moves.map(((x, y)) => in_picture(x, y))
  path = grasped(places[0], places, F64(ticks_per_second / 30))
  for instrument in instruments {
    for rest in [path[path.size - 1], none] {
      var player = Player(instrument)
      expect sung(edit player, path + List.filled(3 * ticks_per_second, rest)) == [0]
    }
  }
}

test "a pointer that has stopped gives a swing no more than one that has let go" (
  pace: i8,
  radius: u8,
  ticks: u8,
  picks_up: Bool,
) {
  path = circles(F64(pace) / 25.0, 3, radius: F64(radius))[..2 * Int(ticks) + 1]
  stopped = path[path.size - 1]
  for instrument in instruments {
    // Her hand takes a moment to catch up with the pointer.
    var holding = Player(instrument)
    _ = sung(edit holding, held(path + List.filled(ticks_per_second / 4, stopped)))
    if picks_up { holding.pick_up(instrument) }

    var coasting = copy holding
    for _ in 0..2 * ticks_per_second {
      holding.tick(smoothly_to(stopped))
      coasting.tick(none)
      expect (holding.whirl.airspeed - coasting.whirl.airspeed).abs() <= 5
    }
  }
}

test "slow circles make no sound, and a turn a second makes the lowest" {
  instrument = each(instruments)
  (way, radius) = (each(1.0, -1.0), each(55.0, reach))

  // The Bull has the Hornet's threshold on a far longer cord, so it growls at a slower pace.
  slow = if instrument == :slat(:bull) { 0.35 } else { 0.6 }
  var player = Player(instrument)
  expect sung(edit player, held(circles(way * slow, 10, radius: radius))) == [0]
  _ = sung(edit player, held(circles(way, 10, radius: radius)))
  expect harmonic_of(player.whirl) == if instrument is :slat(_) { 1 } else { 2 }
}

test "an instrument that she picks up as she lets go just hangs there" {
  var player = Player(:tube(:long))
  _ = sung(edit player, held(circles(3.0, 4)))
  player.pick_up(each(instruments))
  expect sung(edit player, let_go(5)) == [0] and player.whirl.airspeed == 0
}

test "a swing that's let go coasts for a while, and then falls silent" {
  var player = Player(each(instruments))
  _ = sung(edit player, held(circles(2.0, 6)))
  expect not sung(edit player, let_go(1)).has(0)
  _ = sung(edit player, let_go(20))
  expect sung(edit player, let_go(10)) == [0]
}

fn cord_of(player: Player) -> Cord { player.whirl.cord else panic("she's swinging a slat") }

test "a slat that's left hanging stays half wound, and goes on the same way when it's swung again" {
  var player = Player(:slat(each(Slat.all)))

  // She swings it and lets it run down, until it's left going the opposite way from a fresh one. It
  // sways for over a minute before the air is quite still.
  for _ in 0..5 {
    if cord_of(player).way == :backward { break }
    _ = sung(edit player, held(circles(1.0, 3)) + let_go(120))
  }

  left = cord_of(player)
  expect left.way == :backward and left.spin == 0 and 0.0 < left.winding().abs() < 1.0

  _ = sung(edit player, let_go(60))
  expect cord_of(player) == left
  for place in circles(1.0, 20) {
    if cord_of(player).way == :forward { break }
    player.tick(smoothly_to(place))
  }

  expect cord_of(player).way == :forward and cord_of(player).winding() == -1.0
}

test "three counted turns are three whole turns of the instrument as it's drawn" {
  var player = Player(each(instruments)), moves = List<F64>()
  way = each(1.0, -1.0)
  for place in circles(way * 1.3, 9) {
    before = player.whirl.angle
    player.tick(smoothly_to(place))
    moves.push((way * (player.whirl.angle - before)).floor_mod(tau))
    if player.streak.is_steady() { break }
  }

  radians = moves[moves.size - player.streak.turns.sum(turn => turn.ticks)..].sum()
  expect player.streak.is_steady() and (radians / tau).is_near(3.0, 0.01)
}

test "an even hand is steady within six seconds, and stays so" {
  pace = F64(each(10..30)) / 10.0
  var player = Player(:slat(:bull))
  for tick, place in circles(pace, 12) {
    player.tick(smoothly_to(place))
    if tick > 6 * ticks_per_second { expect player.streak.is_steady() }
  }
}

test "an even hand never lurches, so it's steady just when the times of its turns are" {
  (instrument, radius) = (each(instruments), each(20.0, 50.0, reach))
  for tenths in -40..=40 by 2 {
    var player = Player(instrument), timed = Streak()
    for place in circles(F64(tenths) / 10.0, 12, radius: radius) {
      player.tick(smoothly_to(place))
      timed.tick(player.whirl.sound(), player.whirl.sweep(), 1000)
      expect player.streak.is_steady() == timed.is_steady()
    }
  }
}

test "however her pace changes, a steady swing is within 12% of its last three turns' airspeeds" (
  changes: [(i8, u8); 6],
) {
  for instrument in instruments {
    var player = Player(instrument), airspeeds = List<Int>(), angle = 0.0

    // She holds a turn a second for seven seconds, and then each pace for up to two.
    for (pace, ticks) in [(1.0, 7 * ticks_per_second)]
        + changes.map(((pace, time)) => (F64(pace) / 32.0, 2 * Int(time))) {
      for _ in 0..ticks {
        angle += tau * pace * tick_seconds
        player.tick(smoothly_to(overhead + heading(angle) * 50.0))
        airspeeds.push(player.whirl.airspeed)
        if not player.streak.is_steady() { continue }
        end = airspeeds.size - player.streak.under_way.ticks
        counted = airspeeds[end - player.streak.turns.sum(turn => turn.ticks)..end]
        expect counted.any(had => 100 * player.whirl.airspeed <= 112 * had)
        expect counted.any(had => 100 * player.whirl.airspeed >= 88 * had)
      }
    }
  }
}

test "an uneven hand can still make three steady turns" {
  var player = Player(:tube(:short)), steady_ticks = 0
  for place in circles(1.4, 10, wobble: 0.12) {
    player.tick(smoothly_to(place))
    if player.streak.is_steady() { steady_ticks += 1 }
  }

  expect steady_ticks > 3 * ticks_per_second
}

test "a hand that slows at the ends of an oval isn't taken to have stopped" {
  var player = Player(:tube(:short))
  ovals = circles(1.4, 10).map(place => Vector { x: place.x, y: (place.y + overhead.y) / 2.0 })
  expect sung(edit player, held(ovals)) == [0, 2, 3] and player.streak.is_steady()
}

test "no pointer can pull her hand far out of reach" (jumps: List<(i16, i16, u8)>) {
  var player = Player(:slat(:hornet))
  for (x, y, ticks) in jumps {
    for _ in 0..Int(ticks) {
      player.tick(smoothly_to(Vector { x: F64(x), y: F64(y) }))
      expect (player.hand.position - overhead).length() < reach + 1.0
      expect player.whirl.angle.is_finite()
    }
  }
}
