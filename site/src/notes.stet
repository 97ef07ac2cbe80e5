// The names of the notes that the tubes sing.
import ./tube { Harmonic, Tube, highest_harmonic, lowest_harmonic }

// These are in the order of a keyboard, so a letter's number is its semitones above C.
pub table Letter | label: Str {
  c              | "C"
  d_flat         | "D♭"
  d              | "D"
  e_flat         | "E♭"
  e              | "E"
  f              | "F"
  g_flat         | "G♭"
  g              | "G"
  a_flat         | "A♭"
  a              | "A"
  b_flat         | "B♭"
  b              | "B"
}

// A letter in one octave, whichever tube sings it.
pub data Pitch { letter: Letter, octave: Int }

// The letter and its octave, such as "E5".
pub fn Pitch.label(self) -> Text { "{@letter.label}{@octave}" }

pub data Note { tube: Tube, harmonic: Harmonic }

pub fn Note.hertz(self) -> Int { @tube.hertz_of(@harmonic) }

// The nearest key of a piano, in semitones above C0. The A of 440 Hz is 57 semitones up.
fn Note.semitones(self) -> Int {
  (57.0 + 12.0 * (F64(@hertz()) / 440.0).log2()).round().to_int_clamped(0, 127)
}

pub fn Note.letter(self) -> Letter { Letter.all[@semitones() % 12] }

pub fn Note.pitch(self) -> Pitch { Pitch { letter: @letter(), octave: @semitones() / 12 } }
pub fn Note.label(self) -> Text { @pitch().label() }

// Every note of a tube, from the lowest up.
pub fn notes_of(tube: Tube) -> List<Note> {
  var notes = List<Note>()
  for harmonic in lowest_harmonic..=highest_harmonic { notes.push(Note { tube, harmonic }) }
  notes
}
