// Even loops as wide as the ring settle on one note.
import math { tau }
import ./air { ticks_per_second }
import ./control { Grasp }
import ./hand { overhead }
import ./player { Player }
import ./tube { Tube }
import ./vector { Vector }

// How many frames and reports there are in a second, and a loop's height as a share of its width.
data Setting { frames: F64 = 60.0, reports: F64 = 60.0, height: F64 = 1.0 }

// The harmonics that sounded, each once for as long as it lasted, with 0 for silence.
data Settled { harmonics: List<Int> = [], is_always_steady: Bool = true }

// Draws clockwise loops from the ring's right, and listens from the twentieth second on. Each frame
// sees the pointer's latest report.
fn settle(tube: Tube, pace: F64, setting: Setting, seconds: Int = 60) -> Settled {
  var player = Player(:tube(tube)), grasp = Grasp(1, overhead + Vector { x: 50.0 })
  var settled = Settled {}, ticks = 0, frame = 0.0
  while ticks < seconds * ticks_per_second {
    frame += 1.0
    angle = tau * pace * (frame * setting.reports / setting.frames + 1e-9).floor() / setting.reports
    grasp.move_to(overhead + Vector { x: angle.cos(), y: setting.height * angle.sin() } * 50.0)
    ticks_by_now = (frame * F64(ticks_per_second) / setting.frames).floor().to_int_clamped()
    while ticks < ticks_by_now {
      grasp.tick(ticks_by_now - ticks)
      player.tick(grasp.target)
      ticks += 1
      if ticks < 20 * ticks_per_second { continue }
      harmonic = if player.whirl.sound() is some(:note(note)) { note.harmonic } else { 0 }
      if settled.harmonics.last() != harmonic { settled.harmonics.push(harmonic) }
      if not player.streak.is_steady() { settled.is_always_steady = false }
    }
  }

  settled
}

test "ovals on the long tube keep one note, and stay steady" {
  (pace, height) = each((1.56, 0.6), (1.99, 0.6), (2.37, 0.6), (2.8, 0.6), (1.48, 0.7))
  settled = settle(:long, pace, Setting { height })
  expect settled.harmonics.size == 1 and settled.is_always_steady
}

test "circles keep the short tube's C6 with a slow pointer or a slow screen" {
  (pace, frames, reports) = each((3.42, 60.0, 25.0), (3.32, 120.0, 30.0), (3.35, 15.0, 15.0))
  expect settle(:short, pace, Setting { frames, reports }, seconds: 125).harmonics == [8]
}
