// What's telling the player's hand where to go.
import ./hand { within_reach }
import ./vector { Vector }

// A pointer that's down. If it strays beyond her reach it drags `offset` along, so that circles
// drawn anywhere on the picture swing the instrument.
pub type Grasp { pub readonly pointer_id: Int, pub readonly target: Vector, offset: Vector }

pub fn Grasp.new(pointer_id: Int, place: Vector) -> Grasp {
  target = within_reach(place)
  Grasp { pointer_id, target, offset: target - place }
}

pub fn Grasp.move_to(edit self, place: Vector) {
  @target = within_reach(place + @offset)
  @offset = @target - place
}

pub type Control = resting | pointer(Grasp)

pub fn Control.target(self) -> Vector? {
  match self {
    :resting => none
    :pointer(grasp) => grasp.target
  }
}
