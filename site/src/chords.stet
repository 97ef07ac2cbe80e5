// The chords that there are to find. Octaves and doubled notes don't matter, and nor do growls.
import json { Json }
import ./instrument { Sound }
import ./notes { Letter }

// They're in the order that they're suggested, from the easiest.
pub table Chord   | title: Str           | letters: List<Letter> {
  open_fifth      | "Open fifth"         | [:c, :g]
  c_major         | "C major"            | [:c, :e, :g]
  f_major         | "F major"            | [:f, :a, :c]
  g_major         | "G major"            | [:g, :b, :d]
  c_suspended     | "C suspended"        | [:c, :f, :g]
  a_minor         | "A minor"            | [:a, :c, :e]
  e_minor         | "E minor"            | [:e, :g, :b]
  f_major_seventh | "F major seventh"    | [:f, :a, :c, :e]
  barbershop      | "Barbershop seventh" | [:c, :e, :g, :b_flat]
  c_major_ninth   | "C major ninth"      | [:c, :e, :g, :b, :d]
}

Chord is Json

// The letters of these sounds, each once, in the order of a keyboard.
pub fn letters_of(sounds: [Sound]) -> List<Letter> {
  Letter.all.filter(letter => sounds.any(sound => sound is :note(note) and note.letter() == letter))
}

// The chord that has all of these letters and no others.
pub fn chord_of(letters: [Letter]) -> Chord? {
  Chord.all.first_where(chord => {
    chord.letters.all(letter => letters.has(letter))
      and letters.all(letter => chord.letters.has(letter))
  })
}
