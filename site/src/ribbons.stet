// The ribbons in the sky, which are the last few seconds of what she heard. Her left ear's flow to
// the left and her right ear's to the right. Height is pitch, and thickness is loudness.
import math { pi }
import ./ears { Ear }
import ./instrument { Instrument }
import ./layout { Layout }
import ./mix { Mix, Voice, voice_count }
import ./vector { Vector }

pub const ticks_per_sample = 8
const samples_kept = 84

// The tubes' notes span the sky from F3 to C6, and a growl rumbles along below them.
const lowest_hertz = 176.0
const highest_hertz = 1056.0
const growl_depth = 44.0

// The waver is far too slight to see at the scale of the notes, so it has a scale of its own.
const rise_per_cent = 0.2
const thickest = 9.0

// The newest mix is first.
pub type Trail { mixes: List<Mix> = [] }

pub fn Trail.new() -> Trail { Trail {} }

pub fn Trail.add(edit self, mix: Mix) {
  @mixes.insert(0, mix)
  @mixes.truncate(samples_kept)
}

// `radius` is half of the ribbon's thickness there.
pub data Knot { place: Vector, radius: F64 }

// One unbroken sound, as one ear heard it.
pub data Ribbon { instrument: Instrument, knots: List<Knot> }

// How far the ribbons flow between one sample and the next.
pub fn spacing(layout: Layout) -> F64 { layout.width * 0.56 / F64(samples_kept) }

pub fn Trail.ribbons(self, ear: Ear, layout: Layout) -> List<Ribbon> {
  var ribbons = List<Ribbon>()
  for owner in 0..voice_count {
    for age, mix in @mixes {
      voice = mix.voices[owner] else continue
      if age == 0 or @mixes[age - 1].voices[owner]?.sound != voice.sound {
        ribbons.push(Ribbon { instrument: voice.sound.instrument(), knots: [] })
      }

      ribbons[ribbons.size - 1].knots.push(knot(voice, ear, age, layout))
    }
  }

  ribbons
}

// The two ears' ribbons meet in a point over her head, and thin away again as they get old.
fn knot(voice: Voice, ear: Ear, age: Int, layout: Layout) -> Knot {
  heard = voice.heard_by(ear)
  opening = min(F64(age) / 6.0, 1.0)
  fading = (F64(age) / F64(samples_kept) * pi / 2.0).cos()
  Knot {
    place: Vector {
      x: ear.side * F64(age) * spacing(layout),
      y: height_of(voice.hertz, layout) - heard.cents() * rise_per_cent * opening,
    },
    radius: thickest * heard.loudness * voice.strength * (0.15 + 0.85 * opening) * fading,
  }
}

fn height_of(hertz: F64, layout: Layout) -> F64 {
  if hertz < lowest_hertz {
    return layout.sky_low + growl_depth * (1.0 - hertz / lowest_hertz)
  }

  along = (hertz / lowest_hertz).log2() / (highest_hertz / lowest_hertz).log2()
  layout.sky_low + (layout.sky_high - layout.sky_low) * along
}
