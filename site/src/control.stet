// What's telling the player's hand where to go.
import ./air { tick_seconds }
import ./hand { Target, overhead, smoothly_to, within_reach }
import ./instrument { Instrument }
import ./tube { Harmonic, highest_harmonic, lowest_harmonic }
import ./vector { Vector, heading }

const stir_radius = 45.0

// A slat has no notes to aim for, so each level of the keys adds this much airspeed.
const slat_step = 350

// A click travels 15 pixels at most. The hundredth allows for a browser's rounding.
const longest_click = 15.01

// A pointer is slow if its moves come this many ticks apart, which is about 35 times a second.
const slow_pointer_ticks = 7

// Where a pointer wants her hand. If it strays beyond her reach it drags `offset` along, so that
// circles drawn anywhere on the picture swing the instrument. `target` is on its way to `reported`.
pub type Grasp {
  pub readonly target: Target,
  reported: Vector,
  offset: Vector,
  ticks_since_move: Int = 0,
}

pub fn Grasp.new(place: Vector) -> Grasp {
  reported = within_reach(place)
  Grasp { target: smoothly_to(reported), reported, offset: reported - place }
}

pub fn Grasp.move_to(edit self, place: Vector) {
  reported = within_reach(place + @offset)
  if reported != @reported and @ticks_since_move > 0 {
    @target.motion = if @ticks_since_move >= slow_pointer_ticks { :jerky } else { :smooth }
    @ticks_since_move = 0
  }

  @reported = reported
  @offset = @reported - place
}

// A pointer is reported only once in a frame, so its move is spread over the frame's ticks. On a
// slow screen, jumps would jerk her hand about, and it would feel less of the circle.
pub fn Grasp.tick(edit self, ticks_left: F64) {
  require ticks_left >= 1.0

  @ticks_since_move += 1
  @target.place += (@reported - @target.place) * (1.0 / ticks_left)
}

// A pointer that's down on the picture. It's at `pixel` in the window, and has gone `travel` pixels
// in all, since circles end where they began.
pub type Press { pub readonly pointer_id: Int, pixel: Vector, travel: F64 = 0.0, grasp: Grasp }

pub fn Press.new(pointer_id: Int, pixel: Vector, place: Vector) -> Press {
  claim result.pointer_id == pointer_id and result.travel == 0.0

  Press { pointer_id, pixel, grasp: Grasp(place) }
}

fn Press.is_drag(self) -> Bool { @travel > longest_click }

fn Press.move_to(edit self, pixel: Vector, place: Vector) {
  @travel += (pixel - @pixel).length()
  @pixel = pixel
  @grasp.move_to(place)
}

// The keys stir for someone who has no pointer. They only move the hand, so the swing still has to
// build. `level` is the harmonic that they're aiming for. A press waits here until it's a drag.
pub data Stirrer { level: Harmonic = lowest_harmonic, angle: F64 = 0.0, press: Press? = none }

// The rate that puts the airspeed halfway between the level's threshold and the next.
fn Stirrer.rate(self, instrument: Instrument) -> F64 {
  step = if instrument is :tube(tube) { tube.step } else { slat_step }
  (F64(@level) + 0.5) * F64(step) / F64(instrument.centimeters())
}

pub type Control = resting | pointer(Press) | keys(Stirrer)

pub fn Control.press(self) -> Press? {
  match self {
    :resting => none
    :pointer(press) => press
    :keys(stirrer) => stirrer.press
  }
}

// Her hand follows a press from the start, but that isn't a swing until it's a drag.
pub fn Control.is_swinging(self) -> Bool {
  if self is :pointer(press) { press.is_drag() } else { self is :keys(_) }
}

// Whether any keys that were swinging are going on just as they were.
spec fn Control.keeps_keys_of(self, before: Control) -> Bool {
  :keys(was) = before else return true
  self is :keys(now) and now.level == was.level and identical(now.angle, was.angle)
}

// The first pointer to come down is the one that's followed, until it's lifted.
pub fn Control.grab(edit self, press: Press) {
  claim @keeps_keys_of(old self)

  if @press() is not none { return }
  if edit self is :keys(stirrer) { stirrer.press = press } else { self = :pointer(press) }
}

pub fn Control.drag(edit self, pointer_id: Int, pixel: Vector, place: Vector) {
  // The keys give way only to a press that has gone over 15 pixels.
  claim @keeps_keys_of(old self) or (self is :pointer(held) and held.travel > 15.0)

  var press = @press() else return
  if press.pointer_id != pointer_id { return }
  press.move_to(pixel, place)
  if not press.is_drag() and edit self is :keys(stirrer) {
    stirrer.press = press
  } else {
    self = :pointer(press)
  }
}

// Ends this pointer's press, and returns whether it was a swing.
pub fn Control.lift(edit self, pointer_id: Int) -> Bool {
  claim result
    == (old self is :pointer(held) and held.pointer_id == pointer_id and held.travel > 15.01)
  claim @keeps_keys_of(old self)

  if @press()?.pointer_id != pointer_id { return false }
  if edit self is :keys(stirrer) {
    stirrer.press = none
    return false
  }

  was_swinging = @is_swinging()
  self = :resting
  was_swinging
}

// A press that was waiting on the keys goes on without them.
pub fn Control.stop_keys(edit self) {
  self = if @press() is some(press) { :pointer(press) } else { :resting }
}

pub fn Control.speed_up(edit self) {
  match edit self {
    :resting => self = :keys(Stirrer {})
    :keys(stirrer) => stirrer.level = min(stirrer.level + 1, highest_harmonic)
    :pointer(_) => {}
  }
}

pub fn Control.slow_down(edit self) {
  :keys(stirrer) = self else return
  if Harmonic.of(stirrer.level - 1) is some(level) {
    self = :keys(Stirrer { ..stirrer, level })
  } else {
    @stop_keys()
  }
}

// `ticks_left` is how many ticks the frame still has, counting this one. It includes the part of a
// tick that's carried to the next frame, or her hand would be jolted whenever those parts add up.
pub fn Control.tick(edit self, instrument: Instrument, ticks_left: F64) {
  match edit self {
    :resting => {}
    :pointer(press) => press.grasp.tick(ticks_left)
    :keys(stirrer) => stirrer.angle += stirrer.rate(instrument) * tick_seconds
  }
}

pub fn Control.target(self) -> Target? {
  match self {
    :resting => none
    :pointer(press) => press.grasp.target
    :keys(stirrer) => smoothly_to(overhead + heading(stirrer.angle) * stir_radius)
  }
}
