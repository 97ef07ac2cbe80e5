import math { tau }
import ../air { ticks_per_second }
import ../band { Band, stack }
import ../hand { smoothly_to }
import ../instrument { Sound }
import ../mix { mix_of }
import ../notes { Note }
import ../stirring { circles }
import ../tube { Tube }

const rate = 12_000

fn plain(sound: Sound, hertz: F64) -> Voice {
  Voice {
    sound,
    hertz,
    strength: 1.0,
    left: Heard { loudness: 1.0 },
    right: Heard { loudness: 1.0 },
  }
}

fn sung(tube: Tube, harmonic: u8) -> Voice {
  plain(:note(Note { tube, harmonic }), F64(tube.hertz * harmonic))
}

// Plays one voice for a while, and gives the left and the right channel.
fn listen(edit synth: Synth, voice: Voice?, ms: Int) -> (List<F64>, List<F64>) {
  listen_to(edit synth, Mix { voices: [voice, none, none, none, none] }, ms)
}

fn listen_to(edit synth: Synth, mix: Mix, ms: Int) -> (List<F64>, List<F64>) {
  synth.play(mix)
  var block = List.filled(2 * rate * ms / 1000, F32(0.0))
  synth.fill(edit block)
  (
    block.chunks(2).list().map(pair => F64(pair[0])),
    block.chunks(2).list().map(pair => F64(pair[1])),
  )
}

// The amplitude of one frequency, by a windowed Fourier sum.
fn amplitude(samples: [F64], hertz: Int) -> F64 {
  var real = 0.0, imaginary = 0.0
  for i, sample in samples {
    windowed = sample * (1.0 - (tau * F64(i) / F64(samples.size)).cos())
    angle = tau * F64(hertz * i) / F64(rate)
    real += windowed * angle.cos()
    imaginary += windowed * angle.sin()
  }

  2.0 * real.hypot(imaginary) / F64(samples.size)
}

fn strongest(samples: [F64], from: Int, to: Int) -> Int? {
  List.filled_by(to - from, i => from + i).max_by(hertz => amplitude(samples, hertz))
}

test "the samples are at the harmonic's own frequency, and the fundamental isn't in them" {
  (tube, harmonic, hertz) =
    each((Tube.long, u8(5), 440), (Tube.middle, u8(2), 198), (Tube.short, u8(7), 924))
  var synth = Synth(F64(rate))
  (left, _) = listen(edit synth, sung(tube, harmonic), 400)
  expect strongest(left, hertz - 10, hertz + 10) == hertz
  expect amplitude(left, hertz) > 0.2 and amplitude(left, tube.hertz) < 0.005
}

test "a new note steps in, with nothing in between" {
  var synth = Synth(F64(rate))
  _ = listen(edit synth, sung(:short, 2), 200)
  (change, _) = listen(edit synth, sung(:short, 3), 100)
  expect amplitude(change, 264) > 0.05 and amplitude(change, 396) > 0.05
  expect amplitude(change, 330) < 0.01
  (after, _) = listen(edit synth, sung(:short, 3), 200)
  expect amplitude(after, 264) < 0.005
}

test "a voice that stops fades without a click, and then is wholly silent" {
  var synth = Synth(F64(rate))
  (before, _) = listen(edit synth, sung(:long, 2), 201)
  (fade, _) = listen(edit synth, none, 100)
  joined = before + fade
  for i in 1..joined.size { expect (joined[i] - joined[i - 1]).abs() < 0.06 }
  (left, right) = listen(edit synth, none, 100)
  expect (left + right).all(sample => sample == 0.0) and synth.tones.is_empty()
}

test "each channel has its own ear's pitch and loudness" {
  var synth = Synth(F64(rate))
  voice = Voice {
    ..sung(:long, 5),
    left: Heard { pitch: 1.04, loudness: 1.0 },
    right: Heard { pitch: 0.96, loudness: 0.5 },
  }

  (left, right) = listen(edit synth, voice, 250)

  // A bend of 17.6 Hz has leaked down to about 15 by the middle of this.
  expect strongest(left, 415, 465) == 455 and strongest(right, 415, 465) == 425
  expect (amplitude(left, 455) / amplitude(right, 425)).is_near(2.0, 0.1)
}

test "a growl follows the spin, and has overtones that a small speaker can play" {
  var synth = Synth(F64(rate))
  _ = listen(edit synth, plain(:growl(:bull), 40.0), 200)
  (left, _) = listen(edit synth, plain(:growl(:bull), 70.0), 500)
  expect strongest(left, 30, 90) == 70 and amplitude(left, 280) > 0.03
}

test "all five voices are in both channels, and one that stops leaves the rest" {
  var synth = Synth(F64(rate))
  growler = plain(:growl(:bull), 60.0)
  var mix = Mix {
    voices: [sung(:short, 5), sung(:long, 8), growler, sung(:middle, 8), sung(:short, 7)],
  }

  _ = listen_to(edit synth, mix, 100)
  stopped = each(0..voice_count)
  mix.voices[stopped] = none
  _ = listen_to(edit synth, mix, 100)
  (left, right) = listen_to(edit synth, mix, 400)

  // Each is as strong as it would be alone. Much of a growl is in its overtones.
  for owner, (hertz, alone) in [
    (660, 0.225), (704, 0.225), (60, 0.15), (792, 0.225), (924, 0.225),
  ] {
    for level in [amplitude(left, hertz), amplitude(right, hertz)] {
      expect level.is_near(if owner == stopped { 0.0 } else { alone }, 0.02)
    }
  }
}

test "a growl wavers and wheels as a note does, and is silent while its slat stalls" {
  var synth = Synth(F64(rate))
  voice = Voice {
    ..plain(:growl(:hornet), 200.0),
    left: Heard { pitch: 1.04, loudness: 1.0 },
    right: Heard { pitch: 0.96, loudness: 0.5 },
  }

  (left, right) = listen(edit synth, voice, 250)
  expect strongest(left, 185, 215) == 207 and strongest(right, 185, 215) == 193

  var in_tune = Synth(F64(rate))
  (near, far) = listen(
    edit in_tune,
    Voice { ..voice, left: Heard { loudness: 1.0 }, right: Heard { loudness: 0.5 } },
    250,
  )
  expect (amplitude(near, 200) / amplitude(far, 200)).is_near(2.0, 0.001)

  stalled = Voice { ..voice, hertz: 0.0, strength: 0.0 }
  _ = listen(edit synth, stalled, 150)
  expect listen(edit synth, stalled, 50).0.all(sample => sample.abs() < 1e-4)
}

test "a full band is loud, and doesn't clip" {
  var band = Band(:tube(:long)), synth = Synth(F64(rate)), peak = F32(0.0)
  for pace in [0.9, 0.9, 1.25, 1.6] { stack(edit band, :tube(:long), pace) }
  band.pick_up(:slat(:hornet))
  var block = List.filled(2 * rate / ticks_per_second, F32(0.0))
  for place in circles(2.5, 6) {
    band.tick(smoothly_to(place))
    synth.play(mix_of(band, :wide))
    synth.fill(edit block)
    for sample in block { peak = max(peak, sample.abs()) }
  }

  expect 0.3 < peak < 1.0
}
