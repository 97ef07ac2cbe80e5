// Turns the mix into samples. This runs on the browser's audio thread.
import ../ears { Heard }
import ../mix { Mix, Voice, voice_count }
import ./waves { Noise, growl, whistle }

// This leaves room for all five voices at once.
const volume = 0.25

// A new note takes over from the last in this time. It never slides from one to the other.
const fade_seconds = 0.09

// The mix comes once a frame, and what it says is approached over about this long.
const glide_seconds = 0.014

// A real tube also sings from the end that's held, which doesn't move, and so doesn't waver.
const held_end_share = 0.25

// One ear's share of a tone. `lead` is how many cycles the tip's motion has put it ahead.
type Path { pitch: F64, loudness: F64, lead: F64 = 0.0 }

// A voice's place in the mix.
type Owner = Int where 0 <= it < voice_count

// One unbroken sound from one of the voices. When the voice changes, this fades and another begins.
type Tone {
  owner: Owner,
  voice: Voice,
  hertz: F64,
  left: Path,
  right: Path,
  breath: Noise,
  hiss: Noise,
  phase: F64 = 0.0,
  level: F64 = 0.0,
  is_fading: Bool = false,
}

pub type Synth { sample_rate: F64, tones: List<Tone> = [], tones_begun: Int = 0 }

pub fn Synth.new(sample_rate: F64) -> Synth { Synth { sample_rate } }

pub fn Synth.play(edit self, mix: Mix) {
  // Every voice of the mix has a tone, and every other tone is fading away.
  claim every owner in 0..voice_count {
    mix.voices[owner] is none or @tones.any(tone => tone.owner == owner and not tone.is_fading)
  }

  claim every tone in @tones {
    tone.is_fading or identical(mix.voices[tone.owner], some(tone.voice))
  }

  for edit tone in @tones {
    if not tone.is_fading
        and mix.voices[tone.owner] is some(voice)
        and voice.sound == tone.voice.sound {
      tone.voice = voice
    } else {
      tone.is_fading = true
    }
  }

  @tones.retain(tone => not tone.is_fading or tone.level > 0.0)
  for owner in 0..voice_count {
    voice = mix.voices[owner] else continue
    if not @tones.any(tone => tone.owner == owner and not tone.is_fading) { @begin(owner, voice) }
  }
}

fn Synth.begin(edit self, owner: Owner, voice: Voice) {
  @tones_begun += 1
  @tones.push(Tone {
    owner,
    voice,
    hertz: voice.hertz,
    left: Path { pitch: voice.left.pitch, loudness: voice.left.loudness * voice.strength },
    right: Path { pitch: voice.right.pitch, loudness: voice.right.loudness * voice.strength },
    breath: Noise(7919 * @tones_begun, 25.0, @sample_rate),
    hiss: Noise(104_729 * @tones_begun, 500.0, @sample_rate),
  })
}

// The block has the left and the right channel's samples in turn.
pub fn Synth.fill(edit self, edit block: [F32]) {
  block.fill(0.0)
  seconds = 1.0 / @sample_rate
  for edit tone in @tones {
    for at in 0..block.size - 1 by 2 {
      tone.advance(seconds)
      block[at] += F32(tone.sample(tone.left))
      block[at + 1] += F32(tone.sample(tone.right))
    }
  }
}

fn Tone.advance(edit self, seconds: F64) {
  fade = seconds / fade_seconds
  @level = if @is_fading { max(@level - fade, 0.0) } else { min(@level + fade, 1.0) }
  @hertz += (@voice.hertz - @hertz) * seconds / glide_seconds

  // A growl repeats every two cycles, since a slat has two edges.
  @phase += @hertz * seconds
  if @phase >= 2.0 { @phase -= 2.0 }
  @left.advance(@voice.left, @voice.strength, @hertz, seconds)
  @right.advance(@voice.right, @voice.strength, @hertz, seconds)
  @breath.advance()
  @hiss.advance()
}

fn Path.advance(edit self, heard: Heard, strength: F64, hertz: F64, seconds: F64) {
  @pitch += (heard.pitch - @pitch) * seconds / glide_seconds
  @loudness += (heard.loudness * strength - @loudness) * seconds / glide_seconds

  // The lead leaks away, or the ears could drift apart for good and cancel out on a single speaker.
  @lead += ((@pitch - 1.0) * hertz - @lead) * seconds
}

fn Tone.sample(self, path: Path) -> F64 {
  wave = match @voice.sound {
    :note(_) => {
      tone = held_end_share * whistle(@phase) + (1.0 - held_end_share) * whistle(@phase + path.lead)
      tone * (1.0 + 0.14 * @breath.value + 0.09 * @hiss.value)
    }
    :growl(_) => growl(@phase + path.lead, @hiss.value) * (1.3 + 0.2 * @breath.value)
  }

  wave * path.loudness * @level * volume
}
