// The fewest slips with which each tune has been finished.
import json { Json }
import ./attempt { Attempt }
import ./tunes { Tune }

type Slips = Int where it >= 0

pub type Bests { fewest_slips: Map<Tune, Slips> = Map() }
  // A best is never lost, and never gets worse.
  claim every method {
    every tune: Tune {
      if old @of(tune) is some(was) { @of(tune) is some(best) and best <= was }
    }
  }

pub Bests is Json

pub fn Bests.new() -> Bests {
  claim every tune: Tune { result.of(tune) is none }

  Bests {}
}

// This is none for a tune that has never been finished.
pub fn Bests.of(self, tune: Tune) -> Int? { @fewest_slips.get(tune) }

pub fn Bests.record(edit self, attempt: Attempt) {
  claim if not attempt.is_finished() { identical(self, old self) }
  claim every other: Tune { other == attempt.tune or @of(other) == old @of(other) }
  claim if attempt.is_finished() {
    @of(attempt.tune) is some(best)
      and best <= attempt.slips
      and (best == attempt.slips or old @of(attempt.tune) == best)
  }

  if not attempt.is_finished() { return }
  if @of(attempt.tune) is some(best) and best <= attempt.slips { return }
  @fewest_slips[attempt.tune] = attempt.slips
}
