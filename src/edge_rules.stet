// Where a spot stands from an edge, in exact arithmetic. Spots are in millimeters, and margins in
// micrometers.
import ./edge { Edge }
import ./spot { Spot }

// It's the spot's distance to the left of the edge's line, times the edge's length.
pub spec fn leftness(edge: Edge, spot: Spot) -> Int {
  (edge.to.x - edge.from.x) * (spot.y - edge.from.y)
    - (edge.to.y - edge.from.y) * (spot.x - edge.from.x)
}

// It's how far the spot is along the edge's line, times the edge's length.
spec fn progress(edge: Edge, spot: Spot) -> Int {
  (edge.to.x - edge.from.x) * (spot.x - edge.from.x)
    + (edge.to.y - edge.from.y) * (spot.y - edge.from.y)
}

spec fn square_of_length(x: Int, y: Int) -> Int { x * x + y * y }

// The distance whose square is `square / divisor` is zero, or less than the margin.
spec fn is_short(square: Int, divisor: Int, margin: Int) -> Bool {
  square == 0 or 1_000_000 * square < margin * margin * divisor
}

// The spot is on the edge, or less than the margin from the edge's nearest point.
pub spec fn is_within(edge: Edge, spot: Spot, margin: Int) -> Bool {
  opaque

  (from, to) = (edge.from, edge.to)
  whole = square_of_length(to.x - from.x, to.y - from.y)
  if progress(edge, spot) <= 0 {
    is_short(square_of_length(from.x - spot.x, from.y - spot.y), 1, margin)
  } else if progress(edge, spot) >= whole {
    is_short(square_of_length(to.x - spot.x, to.y - spot.y), 1, margin)
  } else {
    is_short(leftness(edge, spot) * leftness(edge, spot), whole, margin)
  }
}

// A ray that goes east from the spot passes through the edge.
pub spec fn meets_ray(edge: Edge, spot: Spot) -> Bool {
  opaque

  (edge.from.y > spot.y) != (edge.to.y > spot.y)
    and if edge.to.y > edge.from.y { leftness(edge, spot) > 0 } else { leftness(edge, spot) < 0 }
}

// In the direction of (east, north), the end is past the square that's `margin` from the spot each
// way.
pub spec fn is_past(end: Spot, spot: Spot, east: Int, north: Int, margin: Int) -> Bool {
  1000 * (east * (end.x - spot.x) + north * (end.y - spot.y)) > margin * (east.abs() + north.abs())
}

pub proof fn edge_past_the_margin_is_clear(
  edge: Edge,
  spot: Spot,
  east: Int,
  north: Int,
  margin: Int,
) {
  require margin >= 0,
    is_past(edge.from, spot, east, north, margin),
    is_past(edge.to, spot, east, north, margin)
  claim not is_within(edge, spot, margin)

  (ax, ay, bx, by) =
    (edge.from.x - spot.x, edge.from.y - spot.y, edge.to.x - spot.x, edge.to.y - spot.y)
  (done, whole) =
    (progress(edge, spot), square_of_length(edge.to.x - edge.from.x, edge.to.y - edge.from.y))
  point_past_the_margin_is_clear(ax, ay, east, north, margin)
  point_past_the_margin_is_clear(bx, by, east, north, margin)
  if 0 < done < whole {
    // The nearest point is an average of the ends. This is it, times `whole`.
    (x, y) = ((whole - done) * ax + done * bx, (whole - done) * ay + done * by)
    point_past_the_margin_is_clear(x, y, east, north, margin * whole)
    (left, run, rise) = (leftness(edge, spot), edge.to.x - edge.from.x, edge.to.y - edge.from.y)
    square_scales(left, run, rise)
  }
}

proof fn square_scales(scale: Int, x: Int, y: Int) {
  claim square_of_length(scale * y, -scale * x) == scale * scale * square_of_length(x, y)
}

proof fn point_past_the_margin_is_clear(x: Int, y: Int, east: Int, north: Int, margin: Int) {
  require margin >= 0, 1000 * (east * x + north * y) > margin * (east.abs() + north.abs())
  claim not is_short(square_of_length(x, y), 1, margin)

  prove 1000 * x.abs() > margin or 1000 * y.abs() > margin
}

pub proof fn edge_far_from_its_line_is_clear(edge: Edge, spot: Spot, margin: Int) {
  spec east = edge.to.x - edge.from.x
  spec north = edge.to.y - edge.from.y

  require margin >= 0

  claim if 1000 * leftness(edge, spot).abs() > margin * (east.abs() + north.abs()) {
    not is_within(edge, spot, margin)
  }

  if 1000 * leftness(edge, spot).abs() > margin * (east.abs() + north.abs()) {
    if leftness(edge, spot) > 0 {
      edge_past_the_margin_is_clear(edge, spot, north, -east, margin)
    } else {
      edge_past_the_margin_is_clear(edge, spot, -north, east, margin)
    }
  }
}

// Rounding a square down doesn't change whether it's under a whole number.
pub proof fn floor_keeps_order(floor: Int, dividend: Int, divisor: Int, limit: Int) {
  require divisor > 0, floor * divisor <= dividend < (floor + 1) * divisor
  claim (floor < limit) == (dividend < limit * divisor)
}
