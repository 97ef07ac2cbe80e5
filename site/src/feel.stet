// What her hand feels of its own stirring: how fast it's circling, and how firmly.
//
// The pace is felt as the rate at which the hand's velocity turns, since that turns once in any
// loop, wherever it's drawn. The rate is a weighted average over the latest ticks, and the weights
// change once she's under way:
// - At the start, a tick counts by its speed squared. A shake or a flick turns only where it's
//   slow, so it isn't taken for circles. But an oval or a jerky circle also turns most where it's
//   slowest, so it feels up to a fifth slower than it is, and the swing can't fall into step.
// - Later, the ticks of a loop count about alike, which gives its true pace.
import ./air { tick_seconds }
import ./vector { Vector }

// The averages are over about this many seconds.
const memory_seconds = 0.22

// The start lasts this long, by when the swing has about caught up with her hand. The figure was
// found by sweeping paces and shapes, so sweep them again if you change it.
// - If it's much less, the true pace comes while the swing is still gaining, and it overshoots into
//   the note above, which then holds on. With 1.5, ovals 0.6 high at 2.8 turns a second take the
//   long tube to F5 in place of E♭5.
// - If it's more, an oval feels slow for longer, and can leave the swing balanced half a turn out
//   of step. With 3.0, the same ovals at 1.124 turns a second do that to the middle tube, which
//   drops its note for a while some 25 s later.
const start_seconds = 2.9

// A hand that moves at this speed has half of its full grip on the swing.
const half_grip_speed = 60.0

// All of this is since the hand last halted.
pub type Feel {
  seconds: F64 = 0.0,
  // This is the running average of speed squared.
  energy: F64 = 0.0,
  // These are the running averages of the turning rate times its weight, and of the weight alone.
  swirl: F64 = 0.0,
  weight: F64 = 0.0,
}

pub fn Feel.new() -> Feel { Feel {} }

// Whether the hand has dropped below half of its recent speed, which circles and ovals never do.
pub fn Feel.is_halt(self, velocity: Vector) -> Bool { velocity.dot(velocity) < @energy / 4.0 }

// One tick in which `acceleration` took the hand's velocity from `before` to `after`.
pub fn Feel.tick(edit self, before: Vector, after: Vector, acceleration: Vector) {
  speed_squared = after.dot(after)
  @seconds += tick_seconds
  @energy = averaged(@energy, speed_squared)

  // The cross product is the turning rate times speed squared. Later any even weight would do, but
  // `energy` is the size of those that came before it, so the change makes no jump.
  (swirl, weight) = if @seconds < start_seconds {
    (after.cross(acceleration), speed_squared)
  } else {
    (@energy * before.angle_to(after) / tick_seconds, @energy)
  }

  @swirl = averaged(@swirl, swirl)
  @weight = averaged(@weight, weight)
}

fn averaged(average: F64, latest: F64) -> F64 {
  average + (latest - average) * tick_seconds / memory_seconds
}

// How fast the hand is circling, in radians a second clockwise. A straight line gives zero, and the
// added 1 makes a still hand give zero too.
pub fn Feel.stir_rate(self) -> F64 { @swirl / (@weight + 1.0) }

// How firmly the wrist is turning the swing, from 0 for a still hand to nearly 1.
pub fn Feel.grip(self) -> F64 { @energy / (@energy + half_grip_speed * half_grip_speed) }
