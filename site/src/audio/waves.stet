// The shapes of the two sounds. A phase is counted in cycles.

// This is within a thousandth of the true sine, and much quicker to work out.
pub fn sine(phase: F64) -> F64 {
  x = 2.0 * (phase - (phase + 0.5).floor())
  parabola = 4.0 * x * (1.0 - x.abs())
  parabola * (0.775 + 0.225 * parabola.abs())
}

// A tube is nearly a pure tone, with a touch of the octave above.
pub fn whistle(phase: F64) -> F64 {
  pure = sine(phase)
  0.9 * pure + 0.2 * (pure * pure - 0.5)
}

// Each edge of a slat gives a thump, with a ring and a puff of `hiss` in it. Those carry the growl
// on a small speaker. One edge is stronger than the other, which makes it rough.
pub fn growl(phase: F64, hiss: F64) -> F64 {
  swell = sine(phase)
  rise = 0.5 + 0.5 * swell
  thump = rise * rise * rise * rise
  rasp = 0.6 * sine(4.0 * phase) + 0.5 * thump * sine(7.0 * phase) + hiss
  (0.55 * swell + thump * rasp) * (0.8 + 0.2 * sine(0.5 * phase))
}

// Noise that's smoothed to below some frequency, and is about as strong whatever that is.
pub type Noise { seed: F64, share: F64, pub readonly value: F64 = 0.0 }

pub fn Noise.new(seed: Int, hertz: F64, sample_rate: F64) -> Noise {
  Noise { seed: F64(seed), share: min(6.28 * hertz / sample_rate, 1.0) }
}

pub fn Noise.advance(edit self) {
  // This is Park and Miller's generator, whose products a float holds exactly.
  product = @seed * 16807.0
  @seed = product - (product / 2147483647.0).floor() * 2147483647.0
  white = @seed / 1073741823.5 - 1.0
  @value += white * @share.sqrt() - @value * @share
}
