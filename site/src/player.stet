// The player: her hand, what she's swinging, and how steadily.
import ./hand { Hand, Target }
import ./instrument { Instrument }
import ./streak { Streak, is_in_range }
import ./whirl { Whirl }

pub type Player {
  pub readonly hand: Hand = Hand(),
  pub readonly whirl: Whirl,
  pub readonly streak: Streak = Streak(),
}
  // The turns that she's credited with were made on the sound that she's making now.
  claim if @streak.course is some(course) { @whirl.sound() == course.sound }
  // A steady swing is still going at about the airspeed of the turns that made it so.
  claim if @streak.is_steady() { is_in_range(@whirl.airspeed, @streak.turns) }

pub fn Player.new(instrument: Instrument) -> Player { Player { whirl: Whirl(instrument) } }

// Whatever she picks up starts from rest.
pub fn Player.pick_up(edit self, instrument: Instrument) {
  claim @whirl.instrument == instrument and @whirl.sound() is none and @streak.turns.is_empty()

  self = Player { hand: @hand, whirl: Whirl(instrument) }
}

// `target` is where she wants her hand, if she's swinging.
pub fn Player.tick(edit self, target: Target?) {
  claim @whirl.follows(old @whirl)

  // She's credited with no more of a turn than the instrument has just made.
  claim @streak.swept <= old @streak.swept + @whirl.sweep().abs()

  // Each tick is counted once, with the sound, the sweep and the airspeed that the swing really
  // has.
  claim @streak == (old @streak).after(@whirl.sound(), @whirl.sweep(), @whirl.airspeed)

  @hand.tick(target)
  @whirl.drive(@hand)
  @streak.tick(@whirl.sound(), @whirl.sweep(), @whirl.airspeed)
}
