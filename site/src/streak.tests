import ./notes { Note }

const low_c = Sound.note(Note { tube: :short, harmonic: 2 })
const low_g = Sound.note(Note { tube: :short, harmonic: 3 })
const breeze = 800

// Sweeps exactly one clockwise turn in this many ticks.
fn turn(edit streak: Streak, ticks: Int, sound: Sound? = low_c) {
  for i in 0..ticks {
    streak.tick(sound, full_turn * (i + 1) / ticks - full_turn * i / ticks, breeze)
  }
}

fn after(turns: [Int]) -> Streak {
  var streak = Streak()
  streak.tick(low_c, 1, breeze)
  for ticks in turns { turn(edit streak, ticks) }
  streak
}

fn counted(turns: [Int]) -> List<Int> { after(turns).turns.map(it => it.ticks) }

test counted {
  [200, 200]                => [200, 200]
  [200, 224, 210]           => [200, 224, 210]
  [200, 225, 210]           => [225, 210]
  [225, 210, 200]           => [210, 200]
  [200, 220, 242]           => [220, 242]
  [200, 201, 202, 203, 204] => [202, 203, 204]
  [200, 200, 200, 100]      => [100]
}

test "a swing is steady at the very end of its third turn, and no sooner" {
  var streak = after([200, 200])
  for _ in 0..199 { streak.tick(low_c, 5000, breeze) }
  expect not streak.is_steady()
  streak.tick(low_c, 5000, breeze)
  expect streak.is_steady()
}

test "silence, another note, a halt or a step backward loses every turn" {
  (sound, sweep) = each((none, 5000), (some(low_g), 5000), (some(low_c), 0), (some(low_c), -5000))
  var streak = after([200, 200, 200])
  streak.tick(sound, sweep, breeze)
  expect streak.turns.is_empty()
}

test "silent turns never count" {
  var streak = Streak()
  for _ in 0..5 { turn(edit streak, 200, sound: none) }
  expect streak.turns.is_empty()
}

test "a swing that drags stops being steady before its turn is over" {
  var streak = after([200, 200, 200])
  for _ in 0..224 { streak.tick(low_c, 100, breeze) }
  expect streak.is_steady()
  streak.tick(low_c, 100, breeze)
  expect not streak.is_steady()
}

// Three turns of 200 ticks, whose airspeeds run from 700 in the first to 900 in the second.
fn gusty() -> Streak {
  var streak = after([])
  for tick in 0..600 {
    streak.tick(low_c, 5000, match tick {
      50 => 700
      250 => 900
      else => breeze
    })
  }

  streak
}

test "exactly 12% outside the three turns' airspeeds is steady, and any more starts from nothing" {
  (limit, beyond) = each((1008, 1009), (616, 615))
  var streak = gusty()

  // The last of these is the tick that ends a fourth turn, which mustn't vouch for itself.
  for _ in 0..each(0, 100, 199) { streak.tick(low_c, 5000, breeze) }
  expect streak.after(low_c, 5000, limit).is_steady()
  expect streak.after(low_c, 5000, beyond) == Streak().after(low_c, 5000, beyond)
}

test "the airspeeds of a turn that's no longer counted don't widen the range" {
  var streak = gusty()
  turn(edit streak, 200)
  expect streak.after(low_c, 5000, 704).is_steady()
    and not streak.after(low_c, 5000, 703).is_steady()
}

test "the airspeed is free until three turns are counted" {
  expect after([200, 200]).after(low_c, 5000, each(1, top_airspeed)).turns.size == 2
}

type Ticks = Int where 90 <= it <= 115

test "a swing is steady just when its last three turns are within 12%" (turns: List<Ticks>) {
  times = turns.map(ticks => Int(ticks))
  last_three = times[max(times.size - 3, 0)..]
  spread = F64(last_three.max() else 1) / F64(last_three.min() else 1)
  expect after(times).is_steady() == (last_three.size == 3 and spread < 1.1201)
}
