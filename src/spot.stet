// A place in whole millimeters, where it can be told exactly which side of a line it's on.
import ./geometry { Point }

// This leaves room for any position in a survey, after any alignment of it with another.
pub type Millimeters = Int where -100_000_000_000_000 <= it <= 100_000_000_000_000

pub data Spot { x: Millimeters, y: Millimeters }

fn millimeters(meters: F64) -> Millimeters? {
  Millimeters.of(try (meters * 1000.0).round().to_int())
}

pub fn Spot.nearest(point: Point) -> Spot? {
  Spot { x: try millimeters(point.x), y: try millimeters(point.y) }
}

pub fn Spot.new(point: Point) -> Spot {
  claim Spot.nearest(point) == result

  Spot.nearest(point) else panic("an aligned tree is never far from the surveys")
}

// Seen from this spot, it's positive if `to` is less than half a turn to the left of `from`.
pub fn Spot.sweep(self, from: Spot, to: Spot) -> i128 {
  i128(from.x - @x) * i128(to.y - @y) - i128(from.y - @y) * i128(to.x - @x)
}
