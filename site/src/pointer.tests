// Helpers that put a mouse or a finger on the page's picture, and circle with it.
import math { tau }
import test_tabs { BrowserTab, wait }
import ./gestures { field, text_of }
import ./hand { overhead }
import ./vector { Vector, heading }

// Every circle is as wide as the ring, which is the size that README.md makes its promises for.
const ring_radius = 50.0

// Each move is slow to play, so this is the slowest screen that those promises cover.
const slowest_frame_rate = 15

pub type Device = mouse | finger

// A pointer that's down, `angle` radians clockwise from the right of its circle. It moves once in
// each frame, as a browser reports it, and `frame_rate` is the screen's while it does.
pub data Pointer {
  tab: BrowserTab,
  device: Device = :mouse,
  center: Vector = overhead,
  frame_rate: Int = slowest_frame_rate,
  angle: F64 = 0.0,
}

// Presses on the right of the circle, without moving.
pub fn take_hold(tab: BrowserTab, device: Device = :mouse, center: Vector = overhead) -> Pointer {
  pointer = Pointer { tab, device, center }
  place = pointer.place()
  match device {
    :mouse => {
      tab.point_at(field, place.x, place.y)
      tab.pointer_down()
    }
    :finger => tab.finger_down(field, place.x, place.y)
  }

  pointer
}

// The keys give way only to a drag. This one ends where `take_hold` would be.
pub fn take_from_keys(tab: BrowserTab, device: Device = :mouse) -> Pointer {
  var pointer = take_hold(tab, device: device, center: overhead - Vector { y: 20.0 })
  pointer.center = overhead
  pointer.report()
  pointer
}

pub fn Pointer.lift(self) {
  match @device {
    :mouse => @tab.pointer_up()
    :finger => @tab.finger_up()
  }
}

// Goes on around at this many clockwise turns a second. With `unbroken`, the ring has to name that
// note at every frame.
pub fn Pointer.circle(edit self, pace: F64, time: Duration, unbroken: Str? = none) {
  tab = copy @tab
  _ = @circle_until(pace, time, () => {
    if unbroken is some(note) { expect text_of(tab, ".note-name") == note }
    false
  })
}

// The same until `is_over`, and returns false if that doesn't come within `time`.
pub fn Pointer.circle_until(edit self, pace: F64, time: Duration, is_over: fn() -> Bool) -> Bool {
  radians_a_frame = tau * pace / F64(@frame_rate)
  @steer_until(angle => angle + radians_a_frame, time, is_over)
}

// The same at any pace, since `next` gives each frame's angle from the last.
pub fn Pointer.steer_until(
  edit self,
  next: fn(F64) -> F64,
  time: Duration,
  is_over: fn() -> Bool,
) -> Bool {
  @tab.set_frame_rate(@frame_rate)
  for _ in 0..time.ms() * @frame_rate / 1000 {
    @angle = next(@angle)
    @report()
    wait(1s / @frame_rate)
    if is_over() { return true }
  }

  false
}

fn Pointer.place(self) -> Vector { @center + heading(@angle) * ring_radius }

fn Pointer.report(self) {
  place = @place()
  match @device {
    :mouse => @tab.point_at(field, place.x, place.y)
    :finger => @tab.finger_move(field, place.x, place.y)
  }
}
