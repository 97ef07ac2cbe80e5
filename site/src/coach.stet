// The line of advice under the picture.
import ./band { Band, Friend, Refusal }
import ./control { Control }
import ./instrument { Sound }
import ./tunes { Step }

// How the latest offer of a swing ended.
pub type Outcome = taken(Friend, Sound) | refused(Refusal)

const steady = "Steady!"

// `due` is the step that's due, if she's playing a tune.
pub fn advice(band: Band, control: Control, outcome: Outcome?, due: Step?) -> Text {
  // A chance to hand over is more urgent than news of the last try.
  if outcome is some(latest) and not band.can_hand_over() { return report(latest) }
  if due is some(step) { tune_advice(band, control, step) } else { free_advice(band, control) }
}

// Whether this advice tells her to hand over.
pub fn urges_handover(words: Str) -> Bool { words.starts_with(steady) }

fn tune_advice(band: Band, control: Control, step: Step) -> Text {
  if step is :give(_) and band.next_free() is none { return "Tap a friend to free a hand." }
  wanted = step.sound_on(band.player.whirl.instrument) else return "Pick a starred instrument."
  if control.leader() == :nobody { return free_advice(band, control) }
  name: Text = if wanted is :note(note) { note.label() } else { "the growl" }
  heard = band.player.whirl.sound() else return "Faster for {name}."
  if (heard, wanted) is (:note(sung), :note(note)) and sung != note {
    return "{if sung.harmonic < note.harmonic { "Faster" } else { "Slower" }} for {name}."
  }

  match step {
    :give(_) if band.can_hand_over() => free_advice(band, control)
    :wind(_) => "Keep going until the cord turns it back."
    else => "Hold {name}."
  }
}

fn free_advice(band: Band, control: Control) -> Text {
  sound = band.player.whirl.sound()
  if control.leader() == :nobody {
    return if sound is not none {
      "It's coasting. Take hold again to keep it going."
    } else if band.next_free() is none {
      "Everyone is swinging. Play over them, or tap a friend to stop one."
    } else {
      "Press and hold, then draw circles to swing it."
    }
  }

  heard = sound else return "Keep circling. It takes some speed to make a sound."
  friend = band.next_free() else return "Everyone is swinging, so this one is yours to keep."
  if control.is_swinging() and band.can_hand_over() {
    "{steady} {if control.leader() == :keys { "Press H" } else { "Let go" }} and {friend.title} will take it."
  } else if heard is :note(_) {
    "Faster is higher. Hold one note for three steady turns."
  } else {
    "Hear the cord wind up. Keep the pace for three steady turns."
  }
}

fn report(outcome: Outcome) -> Text {
  match outcome {
    :taken(friend, sound) => "{friend.title} has your {sound.label()}. Swing another to go with it."
    :refused(:silent) => "There's nothing to hand over until it sounds."
    :refused(:unsteady(turns)) => "Not yet! That was {turns} of 3 steady turns."
    :refused(:nobody_free) => "Nobody has a free hand. Tap a friend to stop one."
  }
}
