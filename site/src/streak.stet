// Counts steady turns. Turns are steady if they follow one another the same way around, with one
// unbroken sound, and none of them takes much longer than another. Once three are counted, the
// airspeed also has to stay near theirs.
import ./air { Airspeed, top_airspeed }
import ./instrument { Sound }

pub const turns_needed = 3
const tolerance_percent = 12

// Angles are counted in millionths of a turn.
pub const full_turn = 1_000_000

// The angle that a swing moves through in one tick, which is positive if it's clockwise.
pub type Sweep = Int where -50_000 <= it <= 50_000

// What has to stay the same for a streak to go on.
pub data Course { sound: Sound, is_clockwise: Bool }

// The ticks that a turn took, and the lowest and the highest airspeed that it had in them. The
// range is empty until its first tick.
pub data Turn { ticks: Int = 0, lowest: Airspeed = top_airspeed, highest: Airspeed = 0 }

// Whether an airspeed is at most 12% above the highest that these turns had, and at most 12% below
// their lowest.
pub spec fn is_in_range(airspeed: Airspeed, turns: [Turn]) -> Bool {
  (any turn in turns { 100 * airspeed <= 112 * turn.highest })
    and (any turn in turns { 100 * airspeed >= 88 * turn.lowest })
}

pub type Streak {
  pub readonly course: Course? = none,
  // The angle that has been swept since the count last started.
  pub readonly swept: Int = 0,
  // The latest steady turns, with the oldest first.
  pub readonly turns: List<Turn> = [],
  pub readonly under_way: Turn = Turn {},
}
  claim @turns.size <= turns_needed and @under_way.ticks >= 0
  // Every turn that's counted was really swept on this course.
  claim @turns.size * full_turn <= @swept
  claim if @course is none { @swept == 0 }
  // No counted turn took over 12% longer than another, and nor has the one under way.
  claim every turn in @turns {
    every other in @turns { 100 * other.ticks <= 112 * turn.ticks }
  }
  claim every turn in @turns { 100 * @under_way.ticks <= 112 * turn.ticks }

pub fn Streak.new() -> Streak {
  claim result.turns.is_empty() and result.swept == 0

  Streak {}
}

pub fn Streak.is_steady(self) -> Bool { @turns.size == turns_needed }

// How much of the turn under way has been swept, from 0 to 1.
pub fn Streak.turn_fraction(self) -> F64 { F64(@swept % full_turn) / F64(full_turn) }

spec fn keeps_to(course: Course?, sound: Sound?, sweep: Sweep) -> Bool {
  held = course else return false
  sound == held.sound and (if held.is_clockwise { sweep > 0 } else { sweep < 0 })
}

pub fn Streak.tick(edit self, sound: Sound?, sweep: Sweep, airspeed: Airspeed) {
  spec is_on_course = keeps_to(old @course, sound, sweep)
    and (old @turns.size < 3 or is_in_range(airspeed, old @turns))
  spec ends_turn = is_on_course and (old @swept + sweep.abs()) / full_turn > old @swept / full_turn

  // Silence, a new note, a halt, a change of direction or a lurch starts the count again.
  claim @swept == if is_on_course { old @swept + sweep.abs() } else { 0 }
  claim match @course {
    some(kept) => keeps_to(kept, sound, sweep)
    none => sound is none or sweep == 0
  }

  // A turn is counted only as it ends, and with the time and the airspeeds that it really had.
  claim if is_on_course {
    (if ends_turn { @turns.last() } else { some(@under_way) }) is some(turn)
      and turn.ticks == old @under_way.ticks + 1
      and turn.lowest == min(old @under_way.lowest, airspeed)
      and turn.highest == max(old @under_way.highest, airspeed)
  }

  claim if ends_turn or not is_on_course { @under_way == Turn {} }
  claim @turns.size <= old @turns.size + (if ends_turn { 1 } else { 0 })

  // The turns before it are the latest of those that were already counted, with none skipped.
  claim every back in 1..=@turns.size - (if ends_turn { 1 } else { 0 }) {
    @turns[@turns.size - (if ends_turn { 1 } else { 0 }) - back]
      == (old @turns)[old @turns.size - back]
  }

  // No steady turn is missed. One is forgotten only if it's a fourth, or is too far from this one.
  claim if is_on_course and @turns.size < turns_needed {
    kept = @turns.size - (if ends_turn { 1 } else { 0 })
    if kept < old @turns.size {
      forgotten = (old @turns)[old @turns.size - kept - 1].ticks
      100 * (old @under_way.ticks + 1) > 112 * forgotten
        or (ends_turn and 100 * forgotten > 112 * (old @under_way.ticks + 1))
    }
  }

  course = course_of(sound, sweep)
  if course is none or course != @course or @is_lurch(airspeed) {
    self = Streak { course }
    return
  }

  under_way = @under_way.after(airspeed)
  ticks = under_way.ticks
  swept = @swept + sweep.abs()
  if swept / full_turn > @swept / full_turn {
    var turns = latest_where(
      @turns,
      turn => is_near_or_under(ticks, turn.ticks) and is_near_or_under(turn.ticks, ticks),
    )
    if turns.size == turns_needed { _ = turns.remove(0) }
    turns.push(under_way)
    self = Streak { course, swept, turns }
  } else {
    self = Streak {
      course,
      swept,
      under_way,
      turns: latest_where(@turns, turn => is_near_or_under(ticks, turn.ticks)),
    }
  }
}

// The streak one tick later. This lets a claim say what a streak was ticked with.
pub fn Streak.after(self, sound: Sound?, sweep: Sweep, airspeed: Airspeed) -> Streak {
  var later = copy self
  later.tick(sound, sweep, airspeed)
  later
}

// Whether this airspeed is too far above or below those of three counted turns.
fn Streak.is_lurch(self, airspeed: Airspeed) -> Bool {
  is_too_fast = @turns.all(turn => not is_near_or_under(airspeed, turn.highest))
  is_too_slow = @turns.all(turn => 100 * airspeed < (100 - tolerance_percent) * turn.lowest)
  @is_steady() and (is_too_fast or is_too_slow)
}

fn Turn.after(self, airspeed: Airspeed) -> Turn {
  Turn { ticks: @ticks + 1, lowest: min(@lowest, airspeed), highest: max(@highest, airspeed) }
}

fn course_of(sound: Sound?, sweep: Sweep) -> Course? {
  if sweep == 0 { none } else { Course { sound: try sound, is_clockwise: sweep > 0 } }
}

fn is_near_or_under(amount: Int, other: Int) -> Bool {
  100 * amount <= (100 + tolerance_percent) * other
}

// The turns that come after the last one that doesn't fit.
fn latest_where(turns: [Turn], fits: fn(Turn) -> Bool) -> List<Turn> {
  misfit = turns.find_last_where(turn => not fits(turn)) else return turns
  turns[misfit + 1..]
}
