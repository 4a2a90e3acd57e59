// The edges of a polygon, in whole millimeters, where every answer is exact.
import ./edge_rules { is_within, leftness, meets_ray }
import ./geometry { Distance }
import ./spot { Spot }

pub data Edge { from: Spot, to: Spot }

// Each corner begins an edge, and the last joins the first.
pub fn edges_around(corners: [Spot]) -> List<Edge> {
  List.filled_by(corners.size, at => Edge {
    from: corners[at],
    to: corners[(at + 1) % corners.size],
  })
}

// It's positive if the spot is to the left of the edge's line, and zero if it's on that line.
pub fn Edge.side(self, spot: Spot) -> i128 {
  claim result == leftness(self, spot)

  @from.sweep(@to, spot)
}

// Each passes through the other, at a point that's an end of neither.
pub fn Edge.crosses(self, other: Edge) -> Bool { @divides(other) and other.divides(self) }

fn Edge.divides(self, other: Edge) -> Bool { @side(other.from).sign() * @side(other.to).sign() < 0 }

// A ray that goes east from the spot passes through the edge. An edge has its southern end and not
// its northern one, so a ray through a corner is counted as if it were just north of it.
pub fn Edge.is_east_of(self, spot: Spot) -> Bool {
  claim result == meets_ray(self, spot)

  if @from.y <= spot.y < @to.y { return @side(spot) > 0 }
  @to.y <= spot.y < @from.y and @side(spot) < 0
}

// A margin needn't be a whole number of millimeters.
pub type Micrometers = Int where 0 <= it <= 1_000_000_000_000_000

pub fn micrometers(meters: Distance) -> Micrometers? {
  Micrometers.of(try (meters * 1e6).round().to_int())
}

// The spot is on the edge, or less than `margin` from it.
pub fn Edge.is_near(self, spot: Spot, margin: Micrometers) -> Bool {
  claim result == is_within(self, spot, margin)

  (along, length_squared) = (dot(@from, @to, spot), dot(@from, @to, @to))
  if along <= 0 { return are_near(@from, spot, margin) }
  if along >= length_squared { return are_near(@to, spot, margin) }

  // The side is the distance from the edge's line, times the edge's length. Dividing is slow, and
  // most spots are too far off to need it.
  side = 1000 * @side(spot)
  proof edge_rules.edge_far_from_its_line_is_clear(self, spot, margin)
  if side.abs() > i128(margin) * ((@to.x - @from.x).abs() + (@to.y - @from.y).abs()) {
    return false
  }

  squared = side.mul_div(side, length_squared, :floor) else panic("no two spots are that far apart")
  proof edge_rules.floor_keeps_order(squared, side * side, length_squared, margin * margin)
  prove side * side == 1_000_000 * (leftness(self, spot) * leftness(self, spot))
  prove (side == 0) == (leftness(self, spot) * leftness(self, spot) == 0)
  side == 0 or squared < i128(margin) * margin
}

fn are_near(a: Spot, b: Spot, margin: Micrometers) -> Bool {
  a == b or 1_000_000 * dot(a, b, b) < i128(margin) * margin
}

fn dot(origin: Spot, a: Spot, b: Spot) -> i128 {
  i128(a.x - origin.x) * (b.x - origin.x) + i128(a.y - origin.y) * (b.y - origin.y)
}
