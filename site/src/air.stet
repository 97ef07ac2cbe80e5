// The units that the rules share. They're whole numbers, so that the rules can be proved exactly.

// Everything moves in ticks of this length, whatever the screen's frame rate.
pub const ticks_per_second = 240
pub const tick_seconds = 1.0 / F64(ticks_per_second)

pub const top_airspeed = 9000

// How fast the air rushes through a tube or past a slat, in centimeters a second.
pub type Airspeed = Int where 0 <= it <= top_airspeed
