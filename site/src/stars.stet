// Which sounds get a star, on the rack and on the ladder.
import ./chord_book
import ./instrument { Sound }
import ./tune_book
import ./tunes { aim_of }

// Whether a tune's due step needs this sound, or with no tune, whether her chord does.
pub fn is_needed(sound: Sound) -> Bool {
  if tune_book.due is some(step) {
    step.aim() == aim_of(sound)
  } else {
    chord_book.goal_needs(sound)
  }
}
