// The tune book: which tunes she has finished, and the one that she's playing. A tune mustn't
// change anyone's swing, so this is only told what happens, and doesn't import `play`.
import storage
import widgets/toasts
import ./attempt { Attempt }
import ./bests { Bests }
import ./instrument { Sound }
import ./tunes { Step, Tune }
import ./whirl { Whirl }

live saved = storage.slot("tune-book", Bests())

pub var playing: Attempt? = none
pub var is_cheering = false

pub live due: Step? = @playing?.due()
pub live finished_count = Tune.all.count(tune => best_of(tune) is not none)

pub fn best_of(tune: Tune) -> Int? { @saved.value.of(tune) }

pub fn slips_in_words(slips: Int) -> Text {
  if slips == 0 { "no slips" } else { slips.with_noun("slip", "slips") }
}

pub fn start(tune: Tune) { @playing = Attempt(tune) }
pub fn leave() { @playing = none }

// Her own swing has moved on by a tick.
pub fn hear_tick(before: Whirl, after: Whirl) {
  if edit @playing is some(played) { played.tick(before, after) }
  finish_if_done()
}

// A friend has accepted her swing. If that ends the tune, the next tick finishes it.
pub fn hear_handover(sound: Sound) {
  if edit @playing is some(played) { played.give(sound) }
}

pub fn restart_timings() {
  if edit @playing is some(played) { played.restart_timings() }
}

fn finish_if_done() {
  played = @playing else return
  if not played.is_finished() { return }
  @saved.change(it => it.record(played))
  toasts.show("You played {played.tune.title} with {slips_in_words(played.slips)}.", kind: :success)
  @playing = none
  cheer()
}

action cheer() {
  restart if running

  @is_cheering = true
  await sleep(3s)
  @is_cheering = false
}
