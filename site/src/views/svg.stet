// Helpers for writing SVG's attributes.
import ../vector { Vector }

pub fn at(place: Vector) -> Text { "{place.x.to_fixed(1)} {place.y.to_fixed(1)}" }

pub fn degrees(radians: F64) -> Text { radians.to_degrees().to_fixed(1) }
