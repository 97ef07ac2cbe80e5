// Where the friends stand, and where their instruments are. The picture and the ears both go by
// this, so a sound comes from where it's seen.
import math { pi }
import ./air { tick_seconds }
import ./band { Friend, Part }
import ./layout { Layout }
import ./vector { Vector, heading }

// A place in the picture, and the size that things are drawn there.
pub data Spot { place: Vector, scale: F64 }

const flight_seconds = 0.7
const flight_height = 70.0

// An instrument is this much smaller in a friend's own drawing than in the player's hand.
const instrument_scale = 0.4

fn spot(x: F64, y: F64, scale: F64) -> Spot { Spot { place: Vector { x, y }, scale } }

pub table feet_of(friend: Friend, layout: Layout) -> Spot {
  :ines | :wide => spot(-245.0, 62.0, 0.92)
  :kofi | :wide => spot(262.0, 60.0, 0.92)
  :mei  | :wide => spot(-392.0, 92.0, 1.08)
  :otto | :wide => spot(400.0, 92.0, 1.08)
  :ines | :tall => spot(-78.0, -216.0, 0.74)
  :kofi | :tall => spot(78.0, -218.0, 0.74)
  :mei  | :tall => spot(-172.0, -108.0, 0.86)
  :otto | :tall => spot(172.0, -112.0, 0.86)
}

// A friend's hand `seconds` from now, measured from her feet in her own drawing. It leads the swing
// by a little.
pub fn raised_hand(part: Part, seconds: F64 = 0.0) -> Vector {
  angle = part.whirl.angle + part.whirl.rate * seconds
  Vector { x: 20.0, y: -112.0 } + heading(angle + 0.6 * part.whirl.rate.sign()) * 6.0
}

// Where the held end of a friend's instrument is, `seconds` from now. It flies to her in an arc,
// and shrinks as it goes.
pub fn held_end(part: Part, feet: Spot, seconds: F64 = 0.0) -> Spot {
  time = min((F64(part.ticks) * tick_seconds + seconds) / flight_seconds, 1.0)
  along = time * time * (3.0 - 2.0 * time)
  hand = feet.place + raised_hand(part, seconds: seconds) * feet.scale
  lift = Vector { y: -flight_height * (along * pi).sin() }
  Spot {
    place: part.thrown_from + (hand - part.thrown_from) * along + lift,
    scale: 1.0 + (instrument_scale * feet.scale - 1.0) * along,
  }
}

// How fast the flight and her hand carry the tip along, on top of its own whirling.
pub fn carried_velocity(part: Part, feet: Spot) -> Vector {
  moment = 1e-4
  (now, soon) = (held_end(part, feet), held_end(part, feet, seconds: moment))
  (soon.place - now.place + part.whirl.tip() * (soon.scale - now.scale)) * (1.0 / moment)
}
