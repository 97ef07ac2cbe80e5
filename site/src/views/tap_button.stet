// A button that one finger can tap while another swings. A browser makes a click only of a tap by a
// finger that's alone on the screen, so this hears the other taps for itself.
import browser
import ../vector { Vector }

// A finger that strays by more than this many pixels is sliding, and not tapping.
const longest_slip = 15.0

data Tap { finger_id: Int, start: Vector, began_alone: Bool }

fn Tap.finger_in(self, fingers: [Touch]) -> Touch? {
  fingers.first_where(finger => finger.identifier == @finger_id)
}

fn place_of(finger: Touch) -> Vector { Vector { x: finger.client_x, y: finger.client_y } }

pub view TapButton(on.press, children: view(), ...button) {
  var tap: Tap? = none

  // Pointer events won't do, since following a pointer captures it. A mouse that's released off the
  // button would then click it.
  fn hear_fingers(element: HTMLElement) {
    element.on_touchstart(event => {
      finger = event.target_touches.last() else return
      @tap = Tap {
        finger_id: finger.identifier,
        start: place_of(finger),
        began_alone: event.touches.size == 1,
      }
    })

    element.on_touchmove(event => {
      begun = @tap else return
      finger = begun.finger_in(event.touches) else return
      if (place_of(finger) - begun.start).length() > longest_slip { @tap = none }
    })

    element.on_touchend(event => {
      begun = @tap else return
      if begun.finger_in(event.changed_touches) is none { return }
      @tap = none
      if begun.began_alone and event.touches.size + event.changed_touches.size == 1 { return }

      // If a browser would make a click of this tap after all, it mustn't act twice.
      event.prevent_default()
      on.press()
    })
  }

  <button ... on.mount={hear_fingers(element)} on.click={on.press()}>children()</button>
}
