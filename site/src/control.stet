// What's telling the player's hand where to go.
import ./air { tick_seconds }
import ./hand { overhead, within_reach }
import ./instrument { Instrument }
import ./tube { Harmonic, highest_harmonic, lowest_harmonic }
import ./vector { Vector, heading }

const stir_radius = 45.0

// A slat has no notes to aim for, so each level of the keys adds this much airspeed.
const slat_step = 350

// A pointer that's down. If it strays beyond her reach it drags `offset` along, so that circles
// drawn anywhere on the picture swing the instrument. `target` is on its way to `reported`.
pub type Grasp {
  pub readonly pointer_id: Int,
  pub readonly target: Vector,
  reported: Vector,
  offset: Vector,
}

pub fn Grasp.new(pointer_id: Int, place: Vector) -> Grasp {
  target = within_reach(place)
  Grasp { pointer_id, target, reported: target, offset: target - place }
}

pub fn Grasp.move_to(edit self, place: Vector) {
  @reported = within_reach(place + @offset)
  @offset = @reported - place
}

// A pointer is reported only once in a frame, so its move is spread over the frame's ticks. On a
// slow screen, jumps would jerk her hand about, and it would feel less of the circle.
pub fn Grasp.tick(edit self, ticks_left: Int) {
  require ticks_left >= 1

  @target += (@reported - @target) * (1.0 / F64(ticks_left))
}

// The keys stir for someone who has no pointer. They only move the hand, so the swing still has to
// build. `level` is the harmonic that they're aiming for.
pub data Stirrer { level: Harmonic = lowest_harmonic, angle: F64 = 0.0 }

// The rate that puts the airspeed halfway between the level's threshold and the next.
fn Stirrer.rate(self, instrument: Instrument) -> F64 {
  step = if instrument is :tube(tube) { tube.step } else { slat_step }
  (F64(@level) + 0.5) * F64(step) / F64(instrument.centimeters())
}

pub type Control = resting | pointer(Grasp) | keys(Stirrer)

pub fn Control.speed_up(edit self) {
  match edit self {
    :resting => self = :keys(Stirrer {})
    :keys(stirrer) => stirrer.level = min(stirrer.level + 1, highest_harmonic)
    :pointer(_) => {}
  }
}

pub fn Control.slow_down(edit self) {
  :keys(stirrer) = self else return
  self = if Harmonic.of(stirrer.level - 1) is some(level) {
    :keys(Stirrer { ..stirrer, level })
  } else {
    :resting
  }
}

// `ticks_left` is how many ticks the frame still has, counting this one.
pub fn Control.tick(edit self, instrument: Instrument, ticks_left: Int) {
  match edit self {
    :resting => {}
    :pointer(grasp) => grasp.tick(ticks_left)
    :keys(stirrer) => stirrer.angle += stirrer.rate(instrument) * tick_seconds
  }
}

pub fn Control.target(self) -> Vector? {
  match self {
    :resting => none
    :pointer(grasp) => grasp.target
    :keys(stirrer) => overhead + heading(stirrer.angle) * stir_radius
  }
}
