// Everything that the player can hear at one moment. The speakers and the picture both read this.
import ./band { Band, Friend }
import ./ears { Ear, Heard }
import ./instrument { Sound }
import ./layout { Layout }
import ./placing { Spot, feet_of, held_end }
import ./vector { Vector }
import ./whirl { Whirl }

// The player's voice comes first, and then each friend's. One that's silent is none.
pub const voice_count = 5
pub data Mix { voices: [Voice?; voice_count] = [none; voice_count] }

// `hertz` is the frequency before either ear bends it, and `strength` is from 0 to 1.
pub data Voice { sound: Sound, hertz: F64, strength: F64, left: Heard, right: Heard }

pub fn Voice.heard_by(self, ear: Ear) -> Heard {
  if ear == :left { @left } else { @right }
}

pub fn Mix.own(self) -> Voice? { @voices[0] }

pub fn mix_of(band: Band, layout: Layout) -> Mix {
  var mix = Mix {}
  hand = band.player.hand
  mix.voices[0] =
    voice_of(band.player.whirl, Spot { place: hand.position, scale: 1.0 }, hand.velocity)
  for friend in Friend.all {
    part = band.part_of(friend) else continue
    mix.voices[1 + Int(friend)] =
      voice_of(part.whirl, held_end(part, feet_of(friend, layout)), Vector {})
  }

  mix
}

fn voice_of(whirl: Whirl, held: Spot, hand_velocity: Vector) -> Voice? {
  // The speakers are asked for just what the rules say is sounding.
  claim (result is none) == (whirl.sound() is none)
  claim if result is some(voice) { whirl.sound() == voice.sound }
  claim if result is some(voice) and voice.sound is :note(note) {
    voice.hertz == F64(note.harmonic * note.tube.hertz)
  }

  sound = try whirl.sound()
  (hertz, strength) = match sound {
    // High notes seem louder, so they're held back a little.
    :note(sung) => (F64(sung.hertz()), 1.05 - F64(sung.hertz()) / 2600.0)
    :growl(_) => growl_of(whirl)
  }

  tip = held.place + whirl.tip() * held.scale
  velocity = hand_velocity + whirl.tip_velocity() * held.scale
  Voice {
    sound,
    hertz,
    strength,
    left: Ear.left.hears(tip, velocity),
    right: Ear.right.hears(tip, velocity),
  }
}

// A growl swells with the spin, so it dies away at each reversal.
fn growl_of(whirl: Whirl) -> (F64, F64) {
  hertz = whirl.cord?.hertz() else 0.0
  (hertz, hertz / (hertz + 22.0))
}
