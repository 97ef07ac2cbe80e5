// The line of advice under the picture.
import ./band { Band, Friend, Refusal }
import ./control { Control }
import ./instrument { Sound }
import ./tunes { Step }

// How the latest offer of a swing ended.
pub type Outcome = taken(Friend, Sound) | refused(Refusal)

// The coach is green while it urges a handover.
pub data Advice { words: Text, urges_handover: Bool = false }

fn say(words: Str) -> Advice { Advice { words } }

// `due` is the step that's due, if she's playing a tune.
pub fn advice(band: Band, control: Control, outcome: Outcome?, due: Step?) -> Advice {
  // A chance to hand over is more urgent than news of the last try.
  if outcome is some(latest) and not band.can_hand_over() { return say(report(latest)) }
  if due is some(step) { tune_advice(band, control, step) } else { free_advice(band, control) }
}

fn tune_advice(band: Band, control: Control, step: Step) -> Advice {
  if step is :give(_) and band.next_free() is none { return say("Tap a friend to free a hand.") }
  instrument = band.player.whirl.instrument
  wanted = step.sound_on(instrument) else return say("Pick a starred instrument.")
  if control.leader() == :nobody { return free_advice(band, control) }
  name: Text = if wanted is :note(note) { note.label() } else { "the growl" }
  heard = band.player.whirl.sound() else return say("Faster for {name}.")
  if (heard, wanted) is (:note(sung), :note(note)) and sung != note {
    return say("{if sung.harmonic < note.harmonic { "Faster" } else { "Slower" }} for {name}.")
  }

  match step {
    :give(_) if band.can_hand_over() => free_advice(band, control)
    :wind(_) => say("Keep going until the cord turns it back.")
    else => say("Hold {name}.")
  }
}

fn free_advice(band: Band, control: Control) -> Advice {
  sound = band.player.whirl.sound()
  if control.leader() == :nobody {
    return if sound is not none {
      say("It's coasting. Take hold again to keep it going.")
    } else if band.next_free() is none {
      say("Everyone is swinging. Play over them, or tap a friend to stop one.")
    } else {
      say("Press and hold, then draw circles to swing it.")
    }
  }

  heard = sound else return say("Keep circling. It takes some speed to make a sound.")
  friend = band.next_free() else return say("Everyone is swinging, so this one is yours to keep.")
  if control.is_swinging() and band.can_hand_over() {
    how = if control.leader() == :keys { "Press H" } else { "Let go" }
    Advice { words: "Steady! {how} and {friend.title} will take it.", urges_handover: true }
  } else if heard is :note(_) {
    say("Faster is higher. Hold one note for three steady turns.")
  } else {
    say("Hear the cord wind up. Keep the pace for three steady turns.")
  }
}

fn report(outcome: Outcome) -> Text {
  match outcome {
    :taken(friend, sound) => "{friend.title} has your {sound.label()}. Swing another to go with it."
    :refused(:silent) => "There's nothing to hand over until it sounds."
    :refused(:unsteady(turns)) => "Not yet! That was {turns} of 3 steady turns."
    :refused(:nobody_free) => "Nobody has a free hand. Tap a friend to stop one."
  }
}
