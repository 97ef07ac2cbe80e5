// The player's hand, which chases the place where it's wanted.
import ./air { tick_seconds }
import ./feel { Feel }
import ./vector { Vector }

// The hand stays within `reach` of this point over her head.
pub const overhead = Vector { x: 0.0, y: -138.0 }
pub const reach = 140.0
pub const resting_place = Vector { x: 134.0, y: -100.0 }

// How quickly the hand closes on where it's wanted, in radians a second of a damped spring.
const briskness = 42.0
const idle_briskness = 5.0

// The jolts in its pull are smoothed over about this many seconds.
const jolt_seconds = 0.025

// A pointer whose reports are far apart leads the hand jerkily. Anything else leads it smoothly.
pub type Motion = smooth | jerky

// Where she wants her hand, and how it's being led there.
pub data Target { place: Vector, motion: Motion }

pub fn smoothly_to(place: Vector) -> Target { Target { place, motion: :smooth } }

pub type Hand {
  pub readonly position: Vector = resting_place,
  pub readonly velocity: Vector = Vector {},
  // This is the acceleration, with the jolts of a pointer's separate reports smoothed away.
  pub readonly pull: Vector = Vector {},
  pub readonly motion: Motion = :smooth,
  pub readonly feel: Feel = Feel(),
}

pub fn Hand.new() -> Hand { Hand {} }

pub fn Hand.tick(edit self, target: Target?) {
  before = @velocity
  acceleration = @chase(target)

  // A hand that has let go or halted stops stirring at once. Otherwise its feel would go on driving
  // the swing for over a second.
  if target is none or @feel.is_halt(@velocity) {
    @feel = Feel()
  } else {
    @feel.tick(before, @velocity, acceleration)
  }
}

// Moves the hand for one tick, and returns its acceleration. With no target, it drifts back to its
// resting place.
fn Hand.chase(edit self, target: Target?) -> Vector {
  wanted = target else smoothly_to(resting_place)
  spring = if target is none { idle_briskness } else { briskness }
  gap = within_reach(wanted.place) - @position
  acceleration = gap * (spring * spring) - @velocity * (2.0 * spring)
  @motion = wanted.motion
  @velocity += acceleration * tick_seconds
  @pull += (acceleration - @pull) * (tick_seconds / jolt_seconds)
  @position += @velocity * tick_seconds
  acceleration
}

pub fn within_reach(point: Vector) -> Vector { overhead + (point - overhead).limited_to(reach) }
