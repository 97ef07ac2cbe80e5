// Smooths a pointer's separate reports into a target for her hand.
import ./hand { Target, smoothly_to, within_reach }
import ./vector { Vector }

// A pointer is slow if its moves come this many ticks apart, which is about 35 times a second.
const slow_pointer_ticks = 7

// Where a pointer wants her hand. If it strays beyond her reach it drags `offset` along, so that
// circles drawn anywhere on the picture swing the instrument. `target` is on its way to `reported`.
pub type Grasp {
  pub readonly target: Target,
  reported: Vector,
  offset: Vector,
  ticks_since_move: Int = 0,
}

pub fn Grasp.new(place: Vector) -> Grasp {
  reported = within_reach(place)
  Grasp { target: smoothly_to(reported), reported, offset: reported - place }
}

pub fn Grasp.move_to(edit self, place: Vector) {
  reported = within_reach(place + @offset)
  if reported != @reported and @ticks_since_move > 0 {
    @target.motion = if @ticks_since_move >= slow_pointer_ticks { :jerky } else { :smooth }
    @ticks_since_move = 0
  }

  @reported = reported
  @offset = @reported - place
}

// A pointer is reported only once in a frame, so its move is spread over the frame's ticks. On a
// slow screen, jumps would jerk her hand about, and it would feel less of the circle.
//
// `ticks_left` is how many ticks the frame still has, counting this one. It includes the part of a
// tick that's carried to the next frame, or her hand would be jolted whenever those parts add up.
pub fn Grasp.tick(edit self, ticks_left: F64) {
  require ticks_left >= 1.0

  @ticks_since_move += 1
  @target.place += (@reported - @target.place) * (1.0 / ticks_left)
}
