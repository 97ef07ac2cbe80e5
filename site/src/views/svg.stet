// Helpers for writing SVG's attributes.
import ../placing { Spot }
import ../vector { Vector }

pub fn at(place: Vector) -> Text { "{place.x.to_fixed(1)} {place.y.to_fixed(1)}" }

pub fn degrees(radians: F64) -> Text { radians.to_degrees().to_fixed(1) }

pub fn placement(spot: Spot) -> Text {
  "translate({at(spot.place)}) scale({spot.scale.to_fixed(3)})"
}
