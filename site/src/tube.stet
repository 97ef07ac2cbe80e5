// Which note a ribbed tube sings.
import ./air { Airspeed }

// As on a real whirly tube, the fundamental itself never sounds.
pub const lowest_harmonic = 2
pub const highest_harmonic = 8

// A note holds on until the airspeed is more than this far below its threshold. That's more than
// the ripple in an even turn.
const hold_margin = 100

pub type Harmonic = Int where lowest_harmonic <= it <= highest_harmonic

// The fundamentals are F, G and C, tuned so that their harmonics make up a pure C major scale.
// `hertz` is the fundamental.
pub table Tube | hertz: Int | centimeters: Int | airspeed_per_harmonic: Int {
  long         | 88         | 195              | 440
  middle       | 99         | 173              | 410
  short        | 132        | 130              | 330
}

// The airspeed at which this harmonic comes in.
pub fn Tube.threshold(self, harmonic: Harmonic) -> Int { harmonic * @airspeed_per_harmonic }

// The highest harmonic that this airspeed brings in, or none if the tube is silent.
pub fn Tube.harmonic_at(self, airspeed: Airspeed) -> Harmonic? {
  claim (result is none) == (airspeed < @threshold(lowest_harmonic))
  claim if result is some(sung) {
    every harmonic: Harmonic { (harmonic <= sung) == (@threshold(harmonic) <= airspeed) }
  }

  Harmonic.of(min(airspeed / @airspeed_per_harmonic, highest_harmonic))
}

// The harmonic that sounds at this airspeed, when `before` was sounding a moment ago.
pub fn Tube.harmonic_after(self, before: Harmonic?, airspeed: Airspeed) -> Harmonic? {
  // Nothing holds on below the lowest threshold, not even the lowest note.
  claim (result is none) == (airspeed < @threshold(lowest_harmonic))

  // It's the highest that has either come in, or been reached before and not yet fallen away.
  claim if result is some(sung) {
    every harmonic: Harmonic {
      (harmonic <= sung)
        == (@threshold(harmonic) <= airspeed
          or (harmonic <= (before else 0) and @threshold(harmonic) - airspeed <= 100))
    }
  }

  reached = try @harmonic_at(airspeed)
  held = before else return reached
  max(reached, min(held, (airspeed + hold_margin) / @airspeed_per_harmonic))
}

pub fn Tube.hertz_of(self, harmonic: Harmonic) -> Int {
  claim result % @hertz == 0 and result / @hertz == harmonic

  harmonic * @hertz
}

// Swinging harder never lowers the note or silences it.
pub proof fn faster_is_never_lower(
  tube: Tube,
  before: Harmonic?,
  slower: Airspeed,
  faster: Airspeed,
) {
  spec sung = tube.harmonic_after(before, slower)
  claim if slower <= faster {
    (tube.harmonic_at(slower) else 0) <= (tube.harmonic_at(faster) else 0)
      and (sung else 0) <= (tube.harmonic_after(before, faster) else 0)
      and (sung else 0) <= (tube.harmonic_after(sung, faster) else 0)
  }
}

// A ripple of up to 1 m/s never takes back the higher note that its crest brought in.
pub proof fn ripple_never_flickers(
  tube: Tube,
  before: Harmonic,
  crest: Airspeed,
  trough: Airspeed,
) {
  spec risen = tube.harmonic_after(before, crest)
  claim if risen is some(sung) and sung > before and trough >= crest - 100 {
    (tube.harmonic_after(sung, trough) else 0) >= sung
  }
}

// No harmonic is out of reach or skipped.
claim every tube: Tube {
  every harmonic: Harmonic { tube.harmonic_at(tube.threshold(harmonic)) == harmonic }
}
