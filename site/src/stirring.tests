// Helpers for tests of the swing that have no page. They move a pointer as a person would, and
// read what sounds.
import math { tau }
import random
import ./air { tick_seconds, ticks_per_second }
import ./grasp { Grasp }
import ./hand { Target, overhead }
import ./vector { Vector, heading }
import ./whirl { Whirl }

// The harmonic that's sounding, with 0 for silence. No tube sings its fundamental, so 1 is free to
// stand for a growl.
pub fn harmonic_of(whirl: Whirl) -> Int {
  match whirl.sound() {
    some(:note(note)) => note.harmonic
    some(:growl(_)) => 1
    none => 0
  }
}

// The pointer's place at each tick, as it goes around at this many turns a second. It reports 60
// times a second, as a mouse does, and its pace wanders by up to `wobble` of itself. The default
// radius is just a likely one. A test of what's promised for the ring gives 50, which is the ring's
// own.
pub fn circles(pace: F64, seconds: Int, radius: F64 = 55.0, wobble: F64 = 0.0) -> List<Vector> {
  var rng = random.new(1), places = List<Vector>(), angle = 0.0, error = 0.0, place = overhead
  for tick in 0..seconds * ticks_per_second {
    if tick % 60 == 0 { error = wobble * (2.0 * rng.float() - 1.0) }
    angle += tau * pace * (1.0 + error) * tick_seconds
    if tick % 4 == 0 { place = overhead + heading(angle) * radius }
    places.push(place)
  }

  places
}

// Even circles as wide as the ring: a turn a second for `ticks`, and then ten seconds at `pace`.
pub fn change_of_pace(ticks: Int, pace: F64) -> List<Vector> {
  List.filled_by(ticks + 10 * ticks_per_second, tick => {
    reported = tick - tick % 4
    turns = (F64(min(reported, ticks)) + pace * F64(max(reported - ticks, 0))) * tick_seconds
    overhead + heading(tau * turns) * 50.0
  })
}

// What her hand is told at each tick, for a pointer that comes down at `start` and is then at one
// of these places in each frame. The page's own Grasp does it, so a slow pointer is jerky here too.
pub fn grasped(start: Vector, places: [Vector], ticks_per_frame: F64) -> List<Target?> {
  var grasp = Grasp(start), path = List<Target?>()
  for frame, place in places {
    grasp.move_to(place)
    ticks_by_now = F64(frame + 1) * ticks_per_frame
    while F64(path.size + 1) <= ticks_by_now {
      grasp.tick(ticks_by_now - F64(path.size))
      path.push(grasp.target)
    }
  }

  path
}
