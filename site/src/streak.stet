// Counts steady turns. Turns are steady if they follow one another the same way around, with one
// unbroken sound, and none of them takes much longer than another.
import ./instrument { Sound }

pub const turns_needed = 3
const tolerance_percent = 12

// Angles are counted in millionths of a turn.
pub const full_turn = 1_000_000

// How far a swing moves in one tick, which is positive if it's clockwise.
pub type Step = Int where -50_000 <= it <= 50_000

// What has to stay the same for a streak to go on.
pub data Course { sound: Sound, is_clockwise: Bool }

pub type Streak {
  pub readonly course: Course? = none,
  // The angle that has been swept since the course last changed.
  pub readonly swept: Int = 0,
  // The ticks that each of the latest steady turns took, with the oldest first.
  pub readonly turns: List<Int> = [],
  // The ticks that the turn under way has taken so far.
  pub readonly ticks: Int = 0,
}
  claim @turns.size <= turns_needed and @ticks >= 0
  // Every turn that's counted was really swept on this course.
  claim @turns.size * full_turn <= @swept
  claim if @course is none { @swept == 0 }
  // No counted turn took over 12% longer than another, and nor has the one under way.
  claim every turn in @turns {
    every other in @turns { 100 * other <= 112 * turn }
  }
  claim every turn in @turns { 100 * @ticks <= 112 * turn }

pub fn Streak.new() -> Streak {
  claim result.turns.is_empty() and result.swept == 0

  Streak {}
}

pub fn Streak.is_steady(self) -> Bool { @turns.size == turns_needed }

// How much of the turn under way has been swept, from 0 to 1.
pub fn Streak.turn_fraction(self) -> F64 { F64(@swept % full_turn) / F64(full_turn) }

spec fn keeps_to(course: Course?, sound: Sound?, step: Step) -> Bool {
  held = course else return false
  sound == held.sound and (if held.is_clockwise { step > 0 } else { step < 0 })
}

pub fn Streak.tick(edit self, sound: Sound?, step: Step) {
  spec is_on_course = keeps_to(old @course, sound, step)
  spec ends_turn = is_on_course and (old @swept + step.abs()) / full_turn > old @swept / full_turn

  // Silence, a new note, a halt or a change of direction starts the count again.
  claim @swept == if is_on_course { old @swept + step.abs() } else { 0 }
  claim match @course {
    some(kept) => keeps_to(kept, sound, step)
    none => sound is none or step == 0
  }

  // A turn is counted only as it ends, and with the time that it really took.
  claim if ends_turn { @turns.last() == old @ticks + 1 and @ticks == 0 }
  claim if is_on_course and not ends_turn { @ticks == old @ticks + 1 }
  claim @turns.size <= old @turns.size + (if ends_turn { 1 } else { 0 })

  // The turns before it are the latest of those that were already counted, with none skipped.
  claim every back in 1..=@turns.size - (if ends_turn { 1 } else { 0 }) {
    @turns[@turns.size - (if ends_turn { 1 } else { 0 }) - back]
      == (old @turns)[old @turns.size - back]
  }

  // No steady turn is missed. One is forgotten only if it's a fourth, or is too far from this one.
  claim if is_on_course and @turns.size < turns_needed {
    kept = @turns.size - (if ends_turn { 1 } else { 0 })
    if kept < old @turns.size {
      forgotten = (old @turns)[old @turns.size - kept - 1]
      100 * (old @ticks + 1) > 112 * forgotten
        or (ends_turn and 100 * forgotten > 112 * (old @ticks + 1))
    }
  }

  claim if not is_on_course { @ticks == 0 }

  course = course_of(sound, step)
  if course is none or course != @course {
    self = Streak { course }
    return
  }

  ticks = @ticks + 1
  swept = @swept + step.abs()
  if swept / full_turn > @swept / full_turn {
    var turns =
      latest_where(@turns, turn => is_near_or_under(ticks, turn) and is_near_or_under(turn, ticks))
    if turns.size == turns_needed { _ = turns.remove(0) }
    turns.push(ticks)
    self = Streak { course, swept, turns }
  } else {
    self = Streak {
      course,
      swept,
      ticks,
      turns: latest_where(@turns, turn => is_near_or_under(ticks, turn)),
    }
  }
}

// The streak one tick later. This lets a claim say what a streak was ticked with.
pub fn Streak.after(self, sound: Sound?, step: Step) -> Streak {
  var later = copy self
  later.tick(sound, step)
  later
}

fn course_of(sound: Sound?, step: Step) -> Course? {
  if step == 0 { none } else { Course { sound: try sound, is_clockwise: step > 0 } }
}

fn is_near_or_under(ticks: Int, other: Int) -> Bool {
  100 * ticks <= (100 + tolerance_percent) * other
}

// The turns that come after the last one that doesn't fit.
fn latest_where(turns: [Int], fits: fn(Int) -> Bool) -> List<Int> {
  misfit = turns.find_last_where(turn => not fits(turn)) else return turns
  turns[misfit + 1..]
}
