// How a slat spins on its cord. The air spins it one way until the cord is wound tight. Then it
// stalls, and the cord sets it going the other way.
import ./air { Airspeed, ticks_per_second }

// Twist is counted in thousandths of a turn, and spin in thousandths of a turn a second.
const per_turn = 1000

// Below this airspeed a slat only flutters.
pub const growl_threshold = 600

// `full_twist` is as far as the cord will wind, and `spin_rate` is the spin that each unit of
// airspeed gives a slack cord.
pub table Slat | centimeters: Int | full_twist: Int | spin_rate: Int {
  bull         | 185              | 36_000          | 20
  hornet       | 135              | 48_000          | 46
}

pub table Way | sign: Int {
  forward     | 1
  backward    | -1
}

type Spin = Int where 0 <= it <= 500_000

pub type Cord {
  pub readonly slat: Slat,
  pub readonly way: Way = :forward,
  pub readonly spin: Spin = 0,
  pub readonly twist: Int = 0,
}
  // The cord is never wound past its limit.
  claim -@slat.full_twist <= @twist <= @slat.full_twist

pub fn Cord.new(slat: Slat) -> Cord {
  claim result.slat == slat and result.twist == 0 and result.spin == 0

  Cord { slat }
}

// How much further the cord can wind in the way that the slat is spinning.
fn Cord.slack(self) -> Int { @slat.full_twist - @way.sign * @twist }

// The slat's rule, which is all that one tick at this airspeed may do to a cord. Whatever holds a
// cord claims it too, so that none of them can swap the cord, skip a tick or add one.
pub spec fn is_one_tick(before: Cord, after: Cord, airspeed: Airspeed) -> Bool {
  reverses = after.way != before.way
  wound = (after.twist - before.twist) * after.way.sign

  after.slat == before.slat
    // The slat reverses when its own spin has wound the cord right up, and at no other time.
    and reverses == (before.twist == before.way.sign * before.slat.full_twist)
    // It comes to a stop to reverse, and the twist only ever follows the spin.
    and (if reverses { after.spin == 0 and wound == 0 })
    and 0 <= wound <= after.spin / ticks_per_second
    // Only the air speeds it up, so one that has stopped in still air stays as it was left.
    and after.spin <= max(before.spin, airspeed * before.slat.spin_rate)
    // A slat that's swung hard enough to growl never sticks short of the limit.
    and (if airspeed >= growl_threshold and not reverses { wound > 0 or after.spin > before.spin })
}

pub fn Cord.tick(edit self, airspeed: Airspeed) {
  claim is_one_tick(old self, self, airspeed)

  // A cord never unwinds by itself.
  claim if airspeed == 0 and old @spin == 0 { @twist == old @twist and @spin == 0 }

  slack = @slack()
  if slack == 0 {
    @way = if @way == :forward { :backward } else { :forward }
    @spin = 0
    return
  }

  @spin = eased(@spin, toward: wanted_spin(@slat, slack, airspeed))
  @twist += @way.sign * min(@spin / ticks_per_second, slack)
}

// A tightening cord holds the slat back, so the growl sinks before each reversal.
fn wanted_spin(slat: Slat, slack: Int, airspeed: Airspeed) -> Spin {
  require slack >= 0

  percent = min(15 + 130 * slack / slat.full_twist, 100)
  airspeed * slat.spin_rate * percent / 100
}

// A slat takes a third of a second to spin up, and the cord stops it much sooner.
fn eased(spin: Spin, toward: Spin) -> Spin {
  if toward >= spin {
    spin + (toward - spin).ceil_div(80)
  } else {
    spin - (spin - toward).ceil_div(16)
  }
}

// Each edge of the slat chops the air once in a turn.
pub fn Cord.hertz(self) -> F64 {
  claim (result - F64(@spin) / 500.0).abs() <= 1e-9
  claim if @spin == 0 { result == 0.0 } else { 0.001 <= result <= 1001.0 }

  2.0 * F64(@spin) / F64(per_turn)
}

// How far the cord is wound, from -1 to 1.
pub fn Cord.winding(self) -> F64 { F64(@twist) / F64(@slat.full_twist) }
