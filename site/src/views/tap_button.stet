// A button that one finger can tap, whatever the others do. A browser makes a click only of a tap
// by a finger that has been alone all along, so this hears every tap for itself.
import browser
import ../vector { Vector }

// A finger that strays by more than this many pixels is sliding, and not tapping.
const longest_slide = 15.0

data Tap { finger_id: Int, start: Vector }

fn Tap.finger_in(self, fingers: [Touch]) -> Touch? {
  fingers.first_where(finger => finger.identifier == @finger_id)
}

fn Tap.has_slid(self, fingers: [Touch]) -> Bool {
  @finger_in(fingers) is some(finger) and (place_of(finger) - @start).length() > longest_slide
}

fn place_of(finger: Touch) -> Vector { Vector { x: finger.client_x, y: finger.client_y } }

// One that `opens_dialog` ignores a tap while another finger is still down, and may be swinging.
pub view TapButton(on.press, opens_dialog: Bool = false, children: view(), ...button) {
  var taps = List<Tap>()

  // Pointer events won't do, since following a pointer captures it. A mouse that's released off the
  // button would then click it.
  fn hear_fingers(element: HTMLElement) {
    element.on_touchstart(event => {
      for finger in event.target_touches {
        tap = Tap { finger_id: finger.identifier, start: place_of(finger) }
        if tap.finger_in(event.changed_touches) is not none { @taps.push(tap) }
      }
    })

    element.on_touchmove(event => @taps.retain(tap => not tap.has_slid(event.touches)))
    element.on_touchcancel(event => @taps.retain(tap => tap.finger_in(event.touches) is not none))
    element.on_touchend(event => {
      if @taps.all(tap => tap.finger_in(event.changed_touches) is none) { return }

      // Several fingers on the button are one tap, and the browser mustn't add a click to it.
      @taps.clear()
      event.prevent_default()
      if not opens_dialog or event.touches.is_empty() { on.press() }
    })
  }

  <button ... on.mount={hear_fingers(element)} on.click={on.press()}>children()</button>
}
