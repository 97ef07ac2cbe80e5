// How the air in a tube, or past a slat, catches up with the swing. Speeds are in centimeters a
// second.
import ./air { tick_seconds }
import ./hand { Motion }

// The air takes about this long to catch up with the swing, which evens out each turn.
const lag_seconds = 0.3

// A slow pointer whose reports drift against the frames skips now and then, and at the high notes
// that would be a surge of over 1 m/s. So under its jerky motion, faster air takes longer to follow
// a small ripple, and a whole second at this airspeed.
const sluggish_airspeed = 3000.0
const largest_ripple = 150.0

// The air's speed one tick later. `motion` is that of the hand that's swinging.
pub fn flow_after(flow: F64, tip_speed: F64, motion: Motion) -> F64 {
  gap = tip_speed - flow
  ripple = match motion {
    :smooth => 0.0
    :jerky => gap.clamp(-largest_ripple, largest_ripple)
  }

  ripple_lag_seconds = max(lag_seconds, flow / sluggish_airspeed)
  flow + ((gap - ripple) / lag_seconds + ripple / ripple_lag_seconds) * tick_seconds
}
