// Everything that the player can hear at one moment. The speakers and the picture both read this.
import ./band { Band, Friend }
import ./ears { Ear, Heard }
import ./instrument { Sound }
import ./layout { Layout }
import ./notes { Note }
import ./placing { Spot, carried_velocity, feet_of, held_end }
import ./vector { Vector }
import ./whirl { Whirl }

// The player's voice comes first, and then each friend's. One that's silent is none.
pub const voice_count = 5
pub data Mix { voices: [Voice?; voice_count] = [none; voice_count] }

// `hertz` is the frequency before either ear bends it, and `strength` is from 0 to 1.
pub data Voice { sound: Sound, hertz: F64, strength: F64, left: Heard, right: Heard }

pub fn Voice.heard_by(self, ear: Ear) -> Heard {
  if ear == :left { @left } else { @right }
}

pub fn Mix.own(self) -> Voice? { @voices[0] }

// Whether a voice is just what the rules say that this swing is sounding, and can be heard. An
// empty hand or a silent swing has no voice.
spec fn is_voice_of(voice: Voice?, swing: Whirl?) -> Bool {
  whirl = swing else return voice is none
  heard = voice else return whirl.sound() is none
  whirl.sound() == heard.sound and match heard.sound {
    :note(note) =>
      heard.hertz == F64(note.harmonic * note.tube.hertz) and 0.5 <= heard.strength <= 1.0
    :growl(_) => whirl.cord is some(cord)
      and heard.hertz == cord.hertz()
      and 0.0 <= heard.strength <= 1.0
      and (heard.strength > 0.0) == (cord.spin > 0)
  }
}

pub fn mix_of(band: Band, layout: Layout) -> Mix {
  // Each of the five voices is that of its own swing.
  claim is_voice_of(result.own(), band.player.whirl)
  claim every friend: Friend {
    is_voice_of(result.voices[1 + Int(friend)], band.whirl_of(friend))
  }

  var mix = Mix {}
  hand = band.player.hand
  mix.voices[0] =
    voice_of(band.player.whirl, Spot { place: hand.position, scale: 1.0 }, hand.velocity)
  for friend in Friend.all {
    part = band.part_of(friend) else continue
    feet = feet_of(friend, layout)
    mix.voices[1 + Int(friend)] =
      voice_of(part.whirl, held_end(part, feet), carried_velocity(part, feet))
  }

  mix
}

// `carried` is the tip's velocity apart from its whirling.
fn voice_of(whirl: Whirl, held: Spot, carried: Vector) -> Voice? {
  claim is_voice_of(result, whirl)

  sound = try whirl.sound()
  (hertz, strength) = match sound {
    :note(sung) => (F64(sung.hertz()), strength_of(sung))
    :growl(_) => growl_of(whirl)
  }

  tip = held.place + whirl.tip() * held.scale
  velocity = carried + whirl.tip_velocity() * held.scale
  Voice {
    sound,
    hertz,
    strength,
    left: Ear.left.hears(tip, velocity),
    right: Ear.right.hears(tip, velocity),
  }
}

// High notes seem louder, so they're held back a little.
fn strength_of(note: Note) -> F64 {
  claim 0.5 <= result <= 1.0

  1.05 - F64(note.hertz()) / 2600.0
}

// A growl swells with the spin, so it dies away at each reversal.
fn growl_of(whirl: Whirl) -> (F64, F64) {
  claim if whirl.cord is some(cord) {
    result.0 == cord.hertz() and 0.0 <= result.1 <= 1.0 and (result.1 > 0.0) == (cord.spin > 0)
  }

  hertz = whirl.cord?.hertz() else 0.0
  (hertz, swell(hertz))
}

fn swell(hertz: F64) -> F64 {
  claim if hertz == 0.0 { result == 0.0 }
  claim if 0.001 <= hertz <= 1001.0 { 0.0 < result <= 1.0 }

  hertz / (hertz + 22.0)
}
