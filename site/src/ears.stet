// What each ear makes of a moving tip. The pitch rises as the tip approaches and sinks as it
// leaves, and the nearer ear hears it louder.
import ./vector { Vector }

pub table Ear | side: F64 | title: Str {
  left        | -1.0      | "Left"
  right       | 1.0       | "Right"
}

const ear_distance = 62.0

// The swing passes this far in front of her. A tip that went right through an ear would jump from
// sharp to flat.
const clearance = 84.0

// This is about three times the real speed of sound. The real one would bend a fast tube by more
// than a semitone, which would blur its notes together.
const sound_speed = 100_000.0
const fastest_tip = 10_000.0

// A tip that's this far from an ear is half as loud as one that's touching it.
const half_loudness_distance = 380.0

// `pitch` multiplies the frequency, and `loudness` is from 0 to 1.
pub data Heard { pitch: F64 = 1.0, loudness: F64 = 0.0 }

// How far the pitch is bent, in hundredths of a semitone.
pub fn Heard.cents(self) -> F64 { 1200.0 * @pitch.log2() }

pub fn Ear.place(self) -> Vector { Vector { x: @side * ear_distance } }

// This is far beyond the picture, and far faster than any swing.
spec fn is_in_earshot(tip: Vector, velocity: Vector) -> Bool {
  tip.x.abs() <= 1e4 and tip.y.abs() <= 1e4 and velocity.x.abs() <= 1e6 and velocity.y.abs() <= 1e6
}

pub fn Ear.hears(self, tip: Vector, velocity: Vector) -> Heard {
  // A tip that's nearing this ear is sharp in it, and one that's leaving is flat. `nearing` is its
  // speed toward the ear times its distance, so only the slightest drift can round to in tune.
  claim if is_in_earshot(tip, velocity) {
    nearing = velocity.dot(@place() - tip)
    (if nearing >= 0.0 { result.pitch >= 1.0 } else { result.pitch <= 1.0 })
      and (if nearing >= 1.0 { result.pitch > 1.0 })
      and (if nearing <= -1.0 { result.pitch < 1.0 })
  }

  to_ear = @place() - tip
  distance = (to_ear.dot(to_ear) + clearance * clearance).sqrt()
  closing_speed = velocity.dot(to_ear) / distance

  // The head shades an ear from whatever is on its far side.
  exposure = 0.6 + 0.4 * @side * tip.x / (tip.length() + 20.0)
  Heard {
    pitch: doppler(closing_speed.clamp(-fastest_tip, fastest_tip)),
    loudness: exposure / (1.0 + distance / half_loudness_distance),
  }
}

fn doppler(closing_speed: F64) -> F64 {
  require -fastest_tip <= closing_speed <= fastest_tip

  claim if closing_speed >= 1e-5 { result > 1.0 }
  claim if closing_speed <= -1e-5 { result < 1.0 }
  claim if closing_speed >= 0.0 { result >= 1.0 }
  claim if closing_speed <= 0.0 { result <= 1.0 }
  claim 0.9 <= result <= 1.12

  sound_speed / (sound_speed - closing_speed)
}
