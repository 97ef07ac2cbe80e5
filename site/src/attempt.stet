// One go at a tune: which step is due, and how many slips she has made. It's only ever shown one
// swing, and can't change it.
import ./air { ticks_per_second }
import ./instrument { Sound }
import ./notes { Pitch }
import ./tunes { Aim, Step, Tune, aim_of }
import ./whirl { Whirl }

const ticks_to_hold = ticks_per_second
const ticks_to_slip = 2 * ticks_per_second

// An unbroken stretch of one note, or of none. It's excused once it has done a step or been a slip.
data Stretch { pitch: Pitch? = none, ticks: Int = 0, is_excused: Bool = false }

pub type Attempt {
  pub readonly tune: Tune,
  pub readonly steps_done: Int = 0,
  pub readonly slips: Int = 0,
  stretch: Stretch = Stretch {},
}
  claim 0 <= @steps_done <= @tune.steps().size and @slips >= 0
  // Nothing skips a step or sets her back, and no slip is forgotten or comes with a step.
  claim every method {
    @tune == old @tune
      and @steps_done >= old @steps_done
      and @slips >= old @slips
      and @steps_done + @slips <= old @steps_done + old @slips + 1
  }

pub fn Attempt.new(tune: Tune) -> Attempt {
  claim result.tune == tune and result.steps_done == 0 and result.slips == 0
  claim result.stretch.ticks == 0 and not result.stretch.is_excused

  Attempt { tune }
}

pub fn Attempt.due(self) -> Step? {
  claim if @steps_done < @tune.steps().size {
    result == @tune.steps()[@steps_done]
  } else {
    result is none
  }

  @tune.steps().get(@steps_done)
}

pub fn Attempt.is_finished(self) -> Bool {
  claim result == (@steps_done == @tune.steps().size)

  @due() is none
}

// How much of its second the due note has had, from 0 to 1.
pub fn Attempt.fill(self) -> F64 {
  some(:hold(pitch)) = @due() else return 0.0
  if @stretch.pitch == pitch { F64(@stretch.ticks) / F64(ticks_to_hold) } else { 0.0 }
}

spec fn sung_by(whirl: Whirl) -> Pitch? {
  some(:note(note)) = whirl.sound() else return none
  note.pitch()
}

// Follows her swing through one tick, from `before` to `after`.
pub fn Attempt.tick(edit self, before: Whirl, after: Whirl) {
  spec sung = sung_by(after)
  spec is_unbroken = sung == old @stretch.pitch
  spec lasted = if is_unbroken { old @stretch.ticks + 1 } else { 1 }
  spec was_excused = is_unbroken and old @stretch.is_excused

  // A note takes an unbroken second, and a wind takes that slat's reversal in mid growl.
  spec does_step = match old @due() {
    some(:hold(wanted)) => sung == wanted and lasted >= 240
    some(:wind(slat)) => after.sound() == Sound.growl(slat) and after.cord?.way != before.cord?.way
    else => false
  }

  claim @steps_done == old @steps_done + (if does_step { 1 } else { 0 })

  // A slip is two unbroken seconds of a note that isn't due, and isn't excused.
  spec is_other_note =
    old @due() is some(step) and sung is some(note) and step.aim() != Aim.note(note)
  spec is_slip = is_other_note and lasted >= 480 and not was_excused
  claim @slips == old @slips + (if is_slip { 1 } else { 0 })

  // No time counts toward a step before it's due, and only a break ends a note's excuse.
  claim @stretch.pitch == sung and @stretch.ticks == if does_step { 0 } else { lasted }
  claim @stretch.is_excused == (was_excused or does_step or is_slip)

  // While she's silent nothing counts, for her or against her.
  claim if after.sound() is none { @steps_done == old @steps_done and @slips == old @slips }

  pitch = pitch_of(after.sound())
  if pitch != @stretch.pitch { @stretch = Stretch { pitch } }
  @stretch.ticks += 1
  due = @due() else return
  is_done = match due {
    :hold(wanted) => pitch == wanted and @stretch.ticks >= ticks_to_hold
    :wind(slat) => after.sound() == Sound.growl(slat) and after.cord?.way != before.cord?.way
    :give(_) => false
  }

  is_wrong = pitch is some(other) and due.aim() != Aim.note(other)
  if is_done {
    @steps_done += 1
    @stretch = Stretch { pitch, is_excused: true }
  } else if is_wrong and @stretch.ticks >= ticks_to_slip and not @stretch.is_excused {
    @slips += 1
    @stretch.is_excused = true
  }
}

fn pitch_of(sound: Sound?) -> Pitch? {
  if sound is some(:note(note)) { note.pitch() } else { none }
}

// A friend has accepted this sound, which leaves her silent.
pub fn Attempt.give(edit self, sound: Sound) {
  claim (@steps_done > old @steps_done) == (old @due() == Step.give(aim_of(sound)))
  claim @slips == old @slips and @stretch == Stretch {}

  if @due() == Step.give(aim_of(sound)) { @steps_done += 1 }
  @stretch = Stretch {}
}

// The note hasn't broken off, so one that's excused stays so.
pub fn Attempt.restart_timings(edit self) {
  claim @steps_done == old @steps_done and @slips == old @slips
  claim @stretch == Stretch { ..old @stretch, ticks: 0 }

  @stretch.ticks = 0
}
