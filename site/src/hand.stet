// The player's hand, which chases the pointer and feels how it's being stirred.
import ./air { tick_seconds }
import ./vector { Vector }

// The hand stays within `reach` of this point over her head.
pub const overhead = Vector { x: 0.0, y: -138.0 }
pub const reach = 140.0
pub const resting_place = Vector { x: 134.0, y: -100.0 }

// How quickly the hand closes on where it's wanted, in radians a second of a damped spring.
const briskness = 42.0
const idle_briskness = 5.0

// The hand's sense of its own motion is an average over about this many seconds.
const memory_seconds = 0.22
const jolt_seconds = 0.025

// A hand that has stirred for this long without a halt is drawing loops, and the swing has about
// caught up with it.
const start_seconds = 2.9

// A hand that moves at this speed has half of its full grip on the swing.
const half_grip_speed = 60.0

// A pointer whose reports are far apart leads the hand jerkily. Anything else leads it smoothly.
pub type Motion = smooth | jerky

// Where she wants her hand, and how it's being led there.
pub data Target { place: Vector, motion: Motion }

pub fn smoothly_to(place: Vector) -> Target { Target { place, motion: :smooth } }

pub type Hand {
  pub readonly position: Vector = resting_place,
  pub readonly velocity: Vector = Vector {},
  // This is the acceleration, with the jolts of a pointer's separate reports smoothed away.
  pub readonly pull: Vector = Vector {},
  pub readonly motion: Motion = :smooth,
  // This is the running average of speed squared.
  energy: F64 = 0.0,
  // `swirl` is the weighted running average of how fast the velocity turns, and `weight` is the
  // average of the weights.
  swirl: F64 = 0.0,
  weight: F64 = 0.0,
  // How long she has been stirring without a halt.
  seconds: F64 = 0.0,
}

pub fn Hand.new() -> Hand { Hand {} }

// With no target, the hand drifts back to its resting place.
pub fn Hand.tick(edit self, target: Target?) {
  wanted = target else smoothly_to(resting_place)
  @motion = wanted.motion
  spring = if target is none { idle_briskness } else { briskness }
  gap = within_reach(wanted.place) - @position
  acceleration = gap * (spring * spring) - @velocity * (2.0 * spring)
  turned = @velocity.angle_to(@velocity + acceleration * tick_seconds)
  @velocity += acceleration * tick_seconds
  @pull += (acceleration - @pull) * (tick_seconds / jolt_seconds)
  @position += @velocity * tick_seconds

  // A hand that has let go, or has dropped below half of its recent speed, stops stirring at once.
  // Otherwise the averages would go on driving the swing for over a second by themselves.
  speed_squared = @velocity.dot(@velocity)
  if target is none or speed_squared < @energy / 4.0 {
    @energy = 0.0
    @swirl = 0.0
    @weight = 0.0
    @seconds = 0.0
    return
  }

  @seconds += tick_seconds
  @energy += (speed_squared - @energy) * tick_seconds / memory_seconds

  // At first a tick counts by its own speed, so the sharp turns of a shake or a flick count for
  // little. That makes an oval or a jerky circle feel slow, and the swing can't fall into step. So
  // later ticks count alike, which gives the true pace: the velocity turns once in any loop.
  (swirl, weight) = if @seconds < start_seconds {
    (@velocity.cross(acceleration), speed_squared)
  } else {
    (@energy * turned / tick_seconds, @energy)
  }

  @swirl += (swirl - @swirl) * tick_seconds / memory_seconds
  @weight += (weight - @weight) * tick_seconds / memory_seconds
}

pub fn within_reach(point: Vector) -> Vector { overhead + (point - overhead).limited_to(reach) }

// How fast the hand is circling, in radians a second clockwise. A straight line gives zero.
pub fn Hand.stir_rate(self) -> F64 { @swirl / (@weight + 1.0) }

// How firmly the wrist is turning the swing, from 0 for a still hand to nearly 1.
pub fn Hand.grip(self) -> F64 { @energy / (@energy + half_grip_speed * half_grip_speed) }
