import ./mix { voice_count }
import ./notes { Note, notes_of }
import ./tube { Tube }

fn sung(tube: Tube, harmonic: u8) -> Sound { :note(Note { tube, harmonic }) }

test "octaves, doubled notes and growls leave a chord as it is" {
  sounds = [sung(:short, 5), sung(:long, 3), Sound.growl(:bull), sung(:short, 8), sung(:middle, 2)]
  expect letters_of(sounds) == [:c, :e, :g]
  expect chord_of(letters_of(sounds)) == :c_major
}

test "a missing or a stray note spoils a chord" {
  expect chord_of([]) is none and chord_of([:c, :e]) is none
  expect chord_of([:c, :d, :e, :g]) is none
}

test "every chord can be played, and is known by its own name" {
  chord = each(Chord.all)
  playable = letters_of(Tube.all.flat_map(tube => notes_of(tube)).map(note => Sound.note(note)))
  expect chord.letters.size <= voice_count and chord.letters.all(letter => playable.has(letter))
  expect chord_of(chord.letters) == chord
}
