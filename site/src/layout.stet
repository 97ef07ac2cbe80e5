// Where everything stands, in a wide window and in a tall one.
import ./vector { Vector }

// The player stands on the picture's bottom edge, which is this far below her head.
pub const bottom = 130.0

// The tubes' lowest note is drawn in the sky at `sky_low`, and their highest at `sky_high`.
pub table Layout | width: F64 | height: F64 | horizon: F64 | sky_low: F64 | sky_high: F64 {
  wide           | 960.0      | 540.0       | 10.0         | -105.0       | -365.0
  tall           | 460.0      | 690.0       | -258.0       | -345.0       | -490.0
}

// In a shorter window, the tall picture's friends would stand up among the buttons.
const least_tall_window = 420

// A square window counts as upright, as it does in sizes.css. test/room.mjs checks that they agree.
pub fn layout_for(window_width: Int, window_height: Int) -> Layout {
  if window_height >= max(window_width, least_tall_window) { :tall } else { :wide }
}

pub fn Layout.top(self) -> F64 { bottom - @height }
pub fn Layout.view_box(self) -> Text { "{-@width / 2.0} {@top()} {@width} {@height}" }

spec fn is_on_a_screen(pixels: Vector) -> Bool { pixels.x.abs() <= 1e6 and pixels.y.abs() <= 1e6 }

// The place in the picture that's under a pixel of its element. The picture is as large as will
// fit, and is centered on the element's bottom edge. A very short window has no picture at all.
pub fn Layout.place_at(self, pixel: Vector, size: Vector) -> Vector? {
  // Her hand would never come back from a place that isn't a number.
  claim if is_on_a_screen(pixel) and is_on_a_screen(size) {
    match result {
      some(place) => place.x.is_finite() and place.y.is_finite()
      none => size.x < 1.0 or size.y < 1.0
    }
  }

  if size.x < 1.0 or size.y < 1.0 { return none }
  scale = min(size.x / @width, size.y / @height)
  Vector { x: (pixel.x - size.x / 2.0) / scale, y: bottom - (size.y - pixel.y) / scale }
}

expect Layout.wide.place_at(Vector { x: 1160.0, y: 820.0 }, Vector { x: 2320.0, y: 1080.0 })
  == Vector {}

expect Layout.tall.place_at(Vector { x: 0.0, y: 55.0 }, Vector { x: 230.0, y: 400.0 })
  == Vector { x: -230.0, y: -560.0 }
