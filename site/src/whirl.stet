// An instrument in motion. It's a pendulum that hangs from a hand, and can be driven over the top.
import math { tau }
import ./air { Airspeed, tick_seconds, top_airspeed }
import ./flow { flow_after }
import ./hand { Hand, Motion }
import ./instrument { Instrument, Sound }
import ./notes { Note }
import ./slat { Cord, growl_threshold, is_one_tick }
import ./streak { Sweep, full_turn }
import ./tube { Harmonic }
import ./vector { Vector, heading }

// Rates are in radians a second, and the forces here in radians a second squared.
const top_rate = 36.0
const strongest_wrist = 7.0
const gravity = 5.0
const wrist_strength = 2.2
const friction = 0.16
const air_drag = 0.008
const braking = 1.6
const still_airspeed = 120

// A full grip carries this share of the instrument's weight.
const support = 0.6

pub type Whirl {
  pub readonly instrument: Instrument,
  pub readonly airspeed: Airspeed = 0,
  pub readonly cord: Cord?,
  // The angle is clockwise from the right, so a new one hangs straight down.
  pub readonly angle: F64 = tau / 4.0,
  pub readonly rate: F64 = 0.0,
  // This is the airspeed before it's rounded.
  flow: F64 = 0.0,
  // A tube's note holds on, so the airspeed alone doesn't say which it is.
  harmonic: Harmonic? = none,
}
  // A slat always has its own cord, and a tube has none.
  claim match @instrument {
    :slat(slat) => @cord is some(cord) and cord.slat == slat
    :tube(_) => @cord is none
  }
  // A tube's note is one that would go on sounding at this airspeed.
  claim if @instrument is :tube(tube) { @harmonic == tube.harmonic_after(@harmonic, @airspeed) }
  // Whoever is swinging it, and however slowly, the tube's rule and the slat's hold.
  claim every method { @follows(old self) }

// Whether this is the same instrument one tick later, with any note chosen by the tube's rule, and
// any cord wound by the slat's.
pub spec fn Whirl.follows(self, before: Whirl) -> Bool {
  @instrument == before.instrument
    and (if @instrument is :tube(tube) {
      @harmonic == tube.harmonic_after(before.harmonic, @airspeed)
    })
    and if before.cord is some(was) { @cord is some(cord) and is_one_tick(was, cord, @airspeed) }
}

pub spec fn Whirl.is_at_rest(self) -> Bool {
  @airspeed == 0 and @flow == 0.0 and @rate == 0.0 and @harmonic is none
}

pub fn Whirl.new(instrument: Instrument) -> Whirl {
  claim result.instrument == instrument and result.is_at_rest()
  claim if result.cord is some(cord) { cord.twist == 0 and cord.spin == 0 }

  Whirl { instrument, cord: if instrument is :slat(slat) { Cord(slat) } else { none } }
}

pub fn Whirl.sound(self) -> Sound? {
  // Most of the other claims go by this, so it has to be the note that the tube's rule has chosen.
  claim match @instrument {
    :tube(tube) => match @harmonic {
      some(harmonic) => result == Sound.note(Note { tube, harmonic })
      none => result is none
    }
    :slat(_) => (result is none) == (@airspeed < growl_threshold)
  }

  // A tube is silent just when it's below its lowest threshold. Otherwise it's never under a note
  // that the airspeed has reached, or on one whose threshold is over 1 m/s away.
  claim if @instrument is :tube(tube) {
    (result is none) == (@airspeed < tube.threshold(2)) and every harmonic: Harmonic {
      if result is some(:note(note)) and harmonic <= note.harmonic {
        tube.threshold(harmonic) - 100 <= @airspeed
      } else {
        @airspeed < tube.threshold(harmonic)
      }
    }
  }

  // An instrument in still air is silent, and none makes another's sound.
  claim if result is some(sound) { @airspeed > 0 and sound.instrument() == @instrument }

  match @instrument {
    :tube(tube) => :note(Note { tube, harmonic: try @harmonic })
    :slat(slat) if @airspeed >= growl_threshold => :growl(slat)
    :slat(_) => none
  }
}

pub fn Whirl.length(self) -> F64 { F64(@instrument.centimeters()) }

// Where the far end is and how it's moving, as seen from the hand.
pub fn Whirl.tip(self) -> Vector { heading(@angle) * @length() }
pub fn Whirl.tip_velocity(self) -> Vector { @tip().turned() * @rate }

pub fn Whirl.sweep(self) -> Sweep {
  (@rate * tick_seconds / tau * F64(full_turn)).to_int_clamped(-50_000, 50_000)
}

// One tick in the player's hand.
pub fn Whirl.drive(edit self, hand: Hand) {
  claim @instrument == old @instrument

  // The wrist leans toward the hand's own pace, and the hand's pull tugs the far end into step.
  wrist =
    (wrist_strength * (hand.feel.stir_rate() - @rate)).clamp(-strongest_wrist, strongest_wrist)
  tug = hand.pull.limited_to(@strongest_tug() * @length()).cross(heading(@angle)) / @length()
  @push(hand.feel.grip() * (wrist + tug + @drag() - support * @weight()), hand.motion)
}

// A hanging instrument is easily tugged about. A whirling one is only nudged, since a hard tug into
// step would make its turns uneven under an even hand.
fn Whirl.strongest_tug(self) -> F64 { max(3.0 - 0.7 * @rate.abs(), 0.09 * @rate.abs()) }

// One tick in a friend's hand, which holds the air exactly as it was handed over.
pub fn Whirl.keep_up(edit self) {
  claim @instrument == old @instrument and @airspeed == old @airspeed
  claim @sound() == old @sound()

  @rate = (@flow / @length()).copysign(@rate)
  @turn()
}

// One tick in the hand of a friend who has been asked to stop.
pub fn Whirl.wind_down(edit self) { @push(-braking * @rate, :smooth) }

pub fn Whirl.is_still(self) -> Bool { @airspeed < still_airspeed }

fn Whirl.drag(self) -> F64 { @rate * (friction + air_drag * @rate.abs()) }
fn Whirl.weight(self) -> F64 { gravity * @angle.cos() }

// One tick under this force, and under weight and drag.
fn Whirl.push(edit self, force: F64, motion: Motion) {
  @rate = (@rate + (force + @weight() - @drag()) * tick_seconds).clamp(-top_rate, top_rate)
  @flow = flow_after(@flow, @rate.abs() * @length(), motion)
  @airspeed = @flow.to_int_clamped(0, top_airspeed)
  if @instrument is :tube(tube) { @harmonic = tube.harmonic_after(@harmonic, @airspeed) }
  @turn()
}

fn Whirl.turn(edit self) {
  @angle = (@angle + @rate * tick_seconds).floor_mod(tau)
  if edit @cord is some(cord) { cord.tick(@airspeed) }
}
