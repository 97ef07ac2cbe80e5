// The tunes that there are to play, and what each of their steps asks for.
import json { Json }
import ./instrument { Instrument, Sound }
import ./notes { Pitch }
import ./slat { Slat }

// A sound as a tune names it. A note may come from any tube that has it in that octave.
pub type Aim = note(Pitch) | growl(Slat)

pub type Step = hold(Pitch) | give(Aim) | wind(Slat)

const f3 = Pitch { letter: :f, octave: 3 }
const g3 = Pitch { letter: :g, octave: 3 }
const c4 = Pitch { letter: :c, octave: 4 }
const d4 = Pitch { letter: :d, octave: 4 }
const f4 = Pitch { letter: :f, octave: 4 }
const g4 = Pitch { letter: :g, octave: 4 }
const a4 = Pitch { letter: :a, octave: 4 }
const b4 = Pitch { letter: :b, octave: 4 }
const c5 = Pitch { letter: :c, octave: 5 }
const d5 = Pitch { letter: :d, octave: 5 }
const e5 = Pitch { letter: :e, octave: 5 }
const g5 = Pitch { letter: :g, octave: 5 }

pub table Tune | title: Str    | played_on: Str {
  first_steps  | "First steps" | "short tube"
  hill_call    | "Hill call"   | "long tube"
  taps         | "Taps"        | "short tube"
  piper        | "Piper"       | "middle tube"
  storm        | "Storm"       | "slats and short tube"
}

Tune is Json

pub fn Tune.steps(self) -> List<Step> {
  match self {
    :first_steps => melody([c4, g4, c5, g4, c4])
    :hill_call => melody([f3, f4, c4, a4, f4])
    :taps => melody([g4, c5, g4, c5, e5, c5, e5, g5, e5, c5, g4, c5])
    :piper => [Step.give(:note(g3)), :give(:note(d4))] + melody([g4, b4, d5, b4, g4])
    :storm => [Step.wind(:bull), :wind(:bull), :give(:growl(:bull)), :wind(:hornet)]
      + melody([e5, c5, g4, c4])
  }
}

fn melody(pitches: [Pitch]) -> List<Step> { pitches.map(pitch => Step.hold(pitch)) }

pub fn aim_of(sound: Sound) -> Aim {
  match sound {
    :note(note) => :note(note.pitch())
    :growl(slat) => :growl(slat)
  }
}

pub fn Step.aim(self) -> Aim {
  match self {
    :hold(pitch) => :note(pitch)
    :give(aim) => aim
    :wind(slat) => :growl(slat)
  }
}

// The sound with which this instrument does the step, or none if it can't.
pub fn Step.sound_on(self, instrument: Instrument) -> Sound? {
  instrument.sounds().first_where(sound => aim_of(sound) == @aim())
}

pub fn Step.label(self) -> Text {
  match self {
    :hold(pitch) => pitch.label()
    :give(:note(pitch)) => "give {pitch.label()}"
    :give(:growl(slat)) => "give {Instrument.slat(slat).title()}"
    :wind(slat) => "wind {Instrument.slat(slat).title()}"
  }
}
