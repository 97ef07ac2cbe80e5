// Whether a pointer or the keys are telling the player's hand where to go.
import ./hand { Target }
import ./instrument { Instrument }
import ./press { Press }
import ./stirrer { Stirrer }
import ./vector { Vector }

pub type Leader = nobody | pointer | keys

// While the keys are swinging, a press waits beside them.
pub type Control { pub readonly press: Press? = none, keys: Stirrer? = none }
  // It waits only until it's a drag.
  claim if @press is some(held) and held.is_drag() { @keys is none }

pub fn Control.new() -> Control { Control {} }

pub fn Control.leader(self) -> Leader {
  if @keys is not none { :keys } else if @press is not none { :pointer } else { :nobody }
}

// Her hand follows a press from the start, but that isn't a swing until it's a drag.
pub fn Control.is_swinging(self) -> Bool {
  @keys is not none or (@press is some(held) and held.is_drag())
}

// The first pointer to come down is the one that's followed, until it's lifted.
pub fn Control.grab(edit self, pointer_id: Int, pixel: Vector, place: Vector) {
  claim identical(@keys, old @keys)

  if @press is none { @press = Press(pointer_id, pixel, place) }
}

pub fn Control.drag(edit self, pointer_id: Int, pixel: Vector, place: Vector) {
  // The keys give way only to a press that has gone over 15 pixels.
  claim identical(@keys, old @keys) or (@press is some(held) and held.travel > 15.0)

  if edit @press is some(press) and press.pointer_id == pointer_id {
    press.move_to(pixel, place)
    if press.is_drag() { @keys = none }
  }
}

// Ends this pointer's press, and returns whether it was a swing.
pub fn Control.lift(edit self, pointer_id: Int) -> Bool {
  claim result
    == (old @press is some(held) and held.pointer_id == pointer_id and held.travel > 15.01)
  claim identical(@keys, old @keys)

  press = @press else return false
  if press.pointer_id != pointer_id { return false }
  @press = none
  press.is_drag()
}

// A press that was waiting on the keys goes on without them.
pub fn Control.stop_keys(edit self) { @keys = none }

// The keys can't start while a pointer is down.
pub fn Control.speed_up(edit self) {
  if @keys is some(stirrer) {
    @keys = stirrer.faster()
  } else if @press is none {
    @keys = Stirrer {}
  }
}

pub fn Control.slow_down(edit self) { @keys = @keys?.slower() }

// `ticks_left` is for Grasp.tick.
pub fn Control.tick(edit self, instrument: Instrument, ticks_left: F64) {
  if edit @keys is some(stirrer) {
    stirrer.tick(instrument)
  } else if edit @press is some(press) {
    press.tick(ticks_left)
  }
}

pub fn Control.target(self) -> Target? {
  if @keys is some(stirrer) { stirrer.target() } else { @press?.target() }
}
