// Which note a ribbed tube sings.
import ./air { Airspeed }

// As on a real whirly tube, the fundamental itself never sounds.
pub const lowest_harmonic = 2
pub const highest_harmonic = 8

pub type Harmonic = Int where lowest_harmonic <= it <= highest_harmonic

// The fundamentals are F, G and C, tuned so that their harmonics make up a pure C major scale.
// `hertz` is the fundamental, and each `step` of airspeed reaches one more harmonic.
pub table Tube | hertz: Int | centimeters: Int | step: Int {
  long         | 88         | 195              | 440
  middle       | 99         | 173              | 410
  short        | 132        | 130              | 330
}

// The least airspeed at which the tube sings this harmonic.
pub fn Tube.threshold(self, harmonic: Harmonic) -> Int { harmonic * @step }

// The harmonic that sounds at this airspeed, or none if the tube is silent.
pub fn Tube.harmonic_at(self, airspeed: Airspeed) -> Harmonic? {
  claim (result is none) == (airspeed < @threshold(lowest_harmonic))
  claim if result is some(sung) {
    every harmonic: Harmonic { (harmonic <= sung) == (@threshold(harmonic) <= airspeed) }
  }

  Harmonic.of(min(airspeed / @step, highest_harmonic))
}

pub fn Tube.hertz_of(self, harmonic: Harmonic) -> Int {
  claim result % @hertz == 0 and result / @hertz == harmonic

  harmonic * @hertz
}

// Swinging harder never lowers the note or silences it.
pub proof fn faster_is_never_lower(tube: Tube, slower: Airspeed, faster: Airspeed) {
  claim if slower <= faster {
    (tube.harmonic_at(slower) else 0) <= (tube.harmonic_at(faster) else 0)
  }
}

// A tube in still air makes no sound, and no harmonic is out of reach or skipped.
claim every tube: Tube { tube.harmonic_at(0) is none }

claim every tube: Tube {
  every harmonic: Harmonic { tube.harmonic_at(tube.threshold(harmonic)) == harmonic }
}
