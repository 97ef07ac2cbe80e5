// The line of advice under the picture.
import ./band { Band, Friend, Refusal }
import ./control { Control }
import ./instrument { Sound }

// How the latest offer of a swing ended.
pub type Outcome = taken(Friend, Sound) | refused(Refusal)

pub fn advice(band: Band, control: Control, outcome: Outcome?) -> Text {
  // A chance to hand over is more urgent than news of the last try.
  if outcome is some(latest) and not band.can_hand_over() { return report(latest) }
  sound = band.player.whirl.sound()
  if control is :resting {
    return if sound is not none {
      "It's coasting. Take hold again to keep it going."
    } else if band.next_free() is none {
      "Everyone is swinging. Play over them, or tap a friend to stop one."
    } else {
      "Press and hold, then draw circles to swing it."
    }
  }

  heard = sound else return "Keep circling. It takes some speed to make a sound."
  friend = band.next_free() else return "Everyone is swinging, so this one is yours to keep."
  if band.can_hand_over() {
    "Steady! {if control is :keys(_) { "Press H" } else { "Let go" }} and {friend.title} will take it."
  } else if heard is :note(_) {
    "Faster is higher. Hold one note for three steady turns."
  } else {
    "Hear the cord wind up. Keep the pace for three steady turns."
  }
}

fn report(outcome: Outcome) -> Text {
  match outcome {
    :taken(friend, sound) => "{friend.title} has your {sound.label()}. Swing another to go with it."
    :refused(:silent) => "There's nothing to hand over until it sounds."
    :refused(:unsteady(turns)) => "Not yet! That was {turns} of 3 steady turns."
    :refused(:nobody_free) => "Nobody has a free hand. Tap a friend to stop one."
  }
}
