// The firefly that circles the ring, to show the pace for a tune's due step.
import math { tau }
import ./air { tick_seconds, ticks_per_second }
import ./instrument { Sound }
import ./player { Player }

// Anything slower than this many radians a second is at rest, which counts as clockwise.
const least_rate = 1.0

// Taking hold can hook the other way for a moment, so the firefly waits this long to turn back.
const ticks_to_turn = ticks_per_second / 3

// The angle is clockwise from the right. She has been going the other way for `ticks_opposed`.
pub data Firefly { angle: F64 = 0.0, is_clockwise: Bool = true, ticks_opposed: Int = 0 }

// The turns a second for the middle of a note. A slat has no notes, so it gets one turn a second.
fn pace_for(sound: Sound) -> F64 {
  :note(note) = sound else return 1.0
  sound.instrument().rate_for(note.harmonic) / tau
}

// `wanted` is the sound that it's leading her to, if there is one.
pub fn Firefly.tick(edit self, player: Player, wanted: Sound?) {
  // Her hand and the swing have to agree, or a dangling tube would turn it to and fro.
  is_opposed = [player.hand.feel.stir_rate(), player.whirl.rate].all(
    rate => (rate < -least_rate) == @is_clockwise
  )
  @ticks_opposed = if is_opposed { @ticks_opposed + 1 } else { 0 }
  if @ticks_opposed == ticks_to_turn {
    self = Firefly { angle: @angle, is_clockwise: not @is_clockwise }
  }

  sound = wanted else return
  turned = tau * pace_for(sound) * tick_seconds
  @angle = (if @is_clockwise { @angle + turned } else { @angle - turned }).floor_mod(tau)
}
