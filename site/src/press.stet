// Tells a click on the picture from a drag.
import ./grasp { Grasp }
import ./hand { Target }
import ./vector { Vector }

// A click travels 15 pixels at most. The hundredth allows for a browser's rounding.
const longest_click = 15.01

// A pointer that's down on the picture. It's at `pixel` in the window, and has gone `travel` pixels
// in all, since circles end where they began.
pub type Press {
  pub readonly pointer_id: Int,
  pub readonly travel: F64 = 0.0,
  pixel: Vector,
  grasp: Grasp,
}

pub fn Press.new(pointer_id: Int, pixel: Vector, place: Vector) -> Press {
  claim result.pointer_id == pointer_id and result.travel == 0.0

  Press { pointer_id, pixel, grasp: Grasp(place) }
}

pub fn Press.is_drag(self) -> Bool { @travel > longest_click }

pub fn Press.move_to(edit self, pixel: Vector, place: Vector) {
  @travel += (pixel - @pixel).length()
  @pixel = pixel
  @grasp.move_to(place)
}

pub fn Press.tick(edit self, ticks_left: F64) { @grasp.tick(ticks_left) }
pub fn Press.target(self) -> Target { @grasp.target }
