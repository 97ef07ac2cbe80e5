// Even loops as wide as the ring settle on one note.
import math { tau }
import ./air { ticks_per_second }
import ./hand { overhead }
import ./player { Player }
import ./stirring { grasped, harmonic_of }
import ./tube { Tube }
import ./vector { Vector }

// How many frames and reports there are in a second, and a loop's height as a share of its width.
data Setting { frames: F64 = 60.0, reports: F64 = 60.0, height: F64 = 1.0 }

// The harmonics that sounded, each once for as long as it lasted, with 0 for silence.
data Settled { harmonics: List<Int> = [], is_always_steady: Bool = true }

// Draws clockwise loops from the ring's right, and listens from the twentieth second on. Each frame
// sees the pointer's latest report.
fn settle(tube: Tube, pace: F64, setting: Setting, seconds: Int = 60) -> Settled {
  places = List.filled_by((F64(seconds) * setting.frames).ceil().to_int_clamped(), frame => {
    report = (F64(frame + 1) * setting.reports / setting.frames + 1e-9).floor()
    angle = tau * pace * report / setting.reports
    overhead + Vector { x: angle.cos(), y: setting.height * angle.sin() } * 50.0
  })

  path = grasped(overhead + Vector { x: 50.0 }, places, F64(ticks_per_second) / setting.frames)
  var player = Player(:tube(tube)), settled = Settled {}
  for tick, target in path {
    player.tick(target)
    if tick + 1 < 20 * ticks_per_second { continue }
    harmonic = harmonic_of(player.whirl)
    if settled.harmonics.last() != harmonic { settled.harmonics.push(harmonic) }
    if not player.streak.is_steady() { settled.is_always_steady = false }
  }

  settled
}

test "ovals on the long tube keep one note, and stay steady" {
  (pace, height) = each((1.56, 0.6), (1.99, 0.6), (2.37, 0.6), (2.8, 0.6), (1.48, 0.7))
  settled = settle(:long, pace, Setting { height })
  expect settled.harmonics.size == 1 and settled.is_always_steady
}

test "circles keep the short tube's C6 with a slow pointer or a slow screen" {
  (pace, frames, reports) = each((3.42, 60.0, 25.0), (3.32, 120.0, 30.0), (3.35, 15.0, 15.0))
  expect settle(:short, pace, Setting { frames, reports }, seconds: 125).harmonics == [8]
}

// The corners of the limits, and pointers that beat slowly against their screens.
const hard_settings = [
  Setting { height: 0.6 },
  Setting { height: 0.75 },
  Setting { frames: 15.0, reports: 15.0 },
  Setting { frames: 15.0, reports: 25.0 },
  Setting { frames: 26.0, reports: 25.0 },
  Setting { frames: 60.0, reports: 25.0 },
  Setting { frames: 240.0, reports: 25.0 },
  Setting { frames: 24.8, reports: 25.0 },
  Setting { frames: 30.2, reports: 30.0 },
]

fn pace_for(tube: Tube, airspeed: Int) -> F64 { F64(airspeed) / F64(tube.centimeters) / tau }

// A swing that's right at a threshold may take one late step to its note, but never a second.
fn expect_no_to_and_fro(tube: Tube, pace: F64, setting: Setting) {
  heard = settle(tube, pace, setting, seconds: 45).harmonics
  expect heard.size <= 2 and not heard.has(0)
}

test "loops never go to and fro, at any pace, in the hardest settings" {
  set_time_limit(300s)
  (setting, tube) = (each(hard_settings), each(Tube.all))

  // The lowest note doesn't hold on, so this starts from its middle.
  for airspeed in tube.threshold(2) + tube.airspeed_per_harmonic / 2
      ..tube.threshold(8) + 800 by 40 {
    expect_no_to_and_fro(tube, pace_for(tube, airspeed), setting)
  }
}

// A note that has another under it.
type Upper = Int where 3 <= it <= 8

// Any screen of 15 to 270 frames a second, with a pointer that reports every frame or 25 to 50
// times a second, or else any oval from 0.6 high.
type Drawn = every_frame(frames: u8) | slow_pointer(frames: u8, tenths: u8) | oval(height: u8)

test "loops never go to and fro near a threshold, in any setting within the limits" (
  tube: Tube,
  upper: Upper,
  offset: i8,
  drawn: Drawn,
) {
  set_time_limit(300s)
  setting = match drawn {
    :every_frame(extra) => Setting { frames: 15.0 + F64(extra), reports: 15.0 + F64(extra) }
    :slow_pointer(extra, tenths) => Setting {
      frames: 15.0 + F64(extra),
      reports: 25.0 + F64(tenths) / 10.0,
    }
    :oval(height) => Setting { height: 0.6 + 0.4 * F64(height) / 255.0 }
  }

  expect_no_to_and_fro(tube, pace_for(tube, tube.threshold(upper) + Int(offset)), setting)
}

test "the firefly's pace gives its note on the ring, at 60 frames a second" {
  (tube, harmonic) = (each(Tube.all), each(2..=8))
  pace = pace_for(tube, tube.threshold(harmonic) + tube.airspeed_per_harmonic / 2)
  expect settle(tube, pace, Setting {}, seconds: 25) == Settled { harmonics: [harmonic] }
}
