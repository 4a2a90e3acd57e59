// Positions on a map, in meters, and the turns and shifts that lay one map over another.
import vectors { Vec2, vec2 }

pub type Point = Vec2<F64>

// This is far beyond any map of the Earth, and a float that large still resolves a micrometer.
pub const max_meters = 1_000_000_000.0

pub type Distance = F64
  where 0.001 <= it <= max_meters, "has to be from 0.001 to 1,000,000,000 meters"

// A counterclockwise turn about the origin, and then a shift. It holds the cosine and the sine, and
// not the angle, so that C and Stet move a point to exactly the same place.
pub data Alignment { cosine: F64, sine: F64, shift: Point }
  where (cosine * cosine + sine * sine - 1.0).abs() < 1e-9

pub fn Alignment.new(radians: F64, shift: Point) -> Alignment {
  Alignment { cosine: radians.cos(), sine: radians.sin(), shift }
}

pub fn Alignment.unmoved() -> Alignment { Alignment { cosine: 1.0, sine: 0.0, shift: Vec2.zero() } }

pub fn Alignment.apply(self, point: Point) -> Point {
  vec2(@cosine * point.x - @sine * point.y, @sine * point.x + @cosine * point.y) + @shift
}

pub proof fn unmoved_moves_nothing(point: Point) {
  require point.x.abs() <= max_meters, point.y.abs() <= max_meters
  claim Alignment.unmoved().apply(point) == point
}

pub fn Alignment.is_exactly(self, other: Alignment) -> Bool {
  claim result == identical(self, other)

  @bits() == other.bits()
}

fn Alignment.bits(self) -> (u64, u64, u64, u64) {
  (@cosine.bits(), @sine.bits(), @shift.x.bits(), @shift.y.bits())
}

pub fn Alignment.radians(self) -> F64 { @sine.atan2(@cosine) }

pub fn distance_squared(a: Point, b: Point) -> F64 { (a - b).length_squared() }

pub inline fn center(points: [Point]) -> Point? {
  if points.is_empty() { return none }
  vec2(points.sum(point => point.x), points.sum(point => point.y)).scale(1.0 / F64(points.size))
}

// Returns the turn and shift that bring each point of `from` closest to its partner in `to`, by
// least squares, or none if there are no points.
pub fn Alignment.between(from: [Point], to: [Point]) -> Alignment? {
  require from.size == to.size

  (from_center, to_center) = (try center(from), try center(to))
  var along = 0.0, across = 0.0
  for index in 0..from.size {
    (a, b) = (from[index] - from_center, to[index] - to_center)
    along += a.dot(b)
    across += a.cross(b)
  }

  Alignment.taking(from_center, to_center, across.atan2(along))
}

// Returns the alignment with this turn that takes one place to the other.
pub fn Alignment.taking(from: Point, to: Point, radians: F64) -> Alignment {
  turn = Alignment(radians, Vec2.zero())
  Alignment { ..turn, shift: to - turn.apply(from) }
}

pub fn Alignment.inverse(self) -> Alignment {
  turn = Alignment { cosine: @cosine, sine: -@sine, shift: Vec2.zero() }
  Alignment { ..turn, shift: -turn.apply(@shift) }
}
