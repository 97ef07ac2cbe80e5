// The keys stir for someone who has no pointer. They only move the hand, so the swing still has to
// build.
import ./air { tick_seconds }
import ./hand { Target, overhead, smoothly_to }
import ./instrument { Instrument }
import ./tube { Harmonic, highest_harmonic, lowest_harmonic }
import ./vector { heading }

const stir_radius = 45.0

// `level` is the harmonic that the keys are aiming for.
pub data Stirrer { level: Harmonic = lowest_harmonic, angle: F64 = 0.0 }

pub fn Stirrer.faster(self) -> Stirrer {
  Stirrer { ..self, level: min(@level + 1, highest_harmonic) }
}

// Under the lowest level the keys stop, and this is none.
pub fn Stirrer.slower(self) -> Stirrer? { Stirrer { ..self, level: try Harmonic.of(@level - 1) } }

pub fn Stirrer.tick(edit self, instrument: Instrument) {
  @angle += instrument.rate_for(@level) * tick_seconds
}

pub fn Stirrer.target(self) -> Target { smoothly_to(overhead + heading(@angle) * stir_radius) }
