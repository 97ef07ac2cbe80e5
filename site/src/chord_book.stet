// The chord book: which chords she has found, and which one she's trying for.
import json { Json }
import storage
import widgets/toasts
import ./band { Friend }
import ./chords { Chord, chord_of, letters_of }
import ./instrument { Sound }
import ./play
import ./tune_book

data Saved { found: List<Chord> = [] }
Saved is Json

live saved = storage.slot("chord-book", Saved {})
var chosen: Chord? = none

pub live letters = letters_of(play.mix.voices.filter_map(voice => voice?.sound))
pub live sounding = chord_of(@letters)
pub live found_count = Chord.all.count(chord => is_found(chord))

pub live goal: Chord? = if @chosen is some(chord) {
  chord
} else {
  Chord.all.first_where(it => not is_found(it))
}

live kept_letters = letters_of(Friend.all.filter_map(friend => play.band.kept_by(friend)))

pub fn is_found(chord: Chord) -> Bool { @saved.value.found.has(chord) }

// Whether the chord that she's trying for has this sound's letter, and no friend is holding that
// yet.
pub fn goal_needs(sound: Sound) -> Bool {
  :note(note) = sound else return false
  letter = note.letter()
  @goal is some(chord) and chord.letters.has(letter) and not @kept_letters.has(letter)
}

pub fn try_for(chord: Chord) {
  tune_book.leave()
  @chosen = chord
}

// A chord has to be held, so one that she only climbs through doesn't count. A hidden tab is
// paused, so time there isn't holding it.
task record_chords {
  run while not play.is_hidden
  restart on @sounding, @chosen

  chord = @sounding else return
  await sleep(1500ms)
  if @chosen == chord { @chosen = none }
  if is_found(chord) { return }
  @saved.change(it => if not it.found.has(chord) { it.found.push(chord) })
  toasts.show("{chord.title} is in your chord book.", kind: :success)
}
