// Decides whether a spot has trees on all sides. It works in whole millimeters, where the answer is
// exact even for trees that stand in a straight line.
import ./geometry { Point }

// This leaves room for any position in a survey, after any alignment of it with another.
pub type Millimeters = Int where -100_000_000_000_000 <= it <= 100_000_000_000_000

pub data Spot { x: Millimeters, y: Millimeters }

fn millimeters(meters: F64) -> Millimeters? {
  Millimeters.of(try (meters * 1000.0).round().to_int())
}

pub fn Spot.nearest(point: Point) -> Spot? {
  Spot { x: try millimeters(point.x), y: try millimeters(point.y) }
}

pub fn Spot.new(point: Point) -> Spot {
  claim Spot.nearest(point) == result

  Spot.nearest(point) else panic("an aligned tree is never far from the surveys")
}

// Seen from this spot, it's positive if `to` is less than half a turn to the left of `from`.
pub fn Spot.sweep(self, from: Spot, to: Spot) -> i128 {
  i128(from.x - @x) * i128(to.y - @y) - i128(from.y - @y) * i128(to.x - @x)
}

fn Spot.is_between(self, a: Spot, b: Spot) -> Bool {
  @sweep(a, b) == 0 and i128(a.x - @x) * i128(b.x - @x) + i128(a.y - @y) * i128(b.y - @y) < 0
}

// The corners go counterclockwise. A side counts as inside, and a flat triangle holds nothing.
pub fn Spot.is_in_triangle(self, a: Spot, b: Spot, c: Spot) -> Bool {
  (ab, bc, ca) = (@sweep(a, b), @sweep(b, c), @sweep(c, a))
  ab >= 0 and bc >= 0 and ca >= 0 and ab + bc + ca > 0
}

pub spec fn is_among(spot: Spot, trees: [Spot]) -> Bool {
  any a in trees {
    any b in trees {
      any c in trees { spot.is_in_triangle(a, b, c) }
    }
  }
}

pub fn Spot.is_surrounded(self, trees: [Spot]) -> Bool {
  claim if result { is_among(self, trees) }

  (ahead, left, right) = @widest_corners(trees) else return false
  @is_in_triangle(trees[ahead], trees[left], trees[right])
}

// Unless this is true, `is_surrounded` gives the same answer for these trees in any order.
pub fn Spot.may_be_on_edge(self, trees: [Spot]) -> Bool {
  (ahead, left, right) = @widest_corners(trees) else return false
  @is_between(trees[ahead], trees[left]) or @is_between(trees[left], trees[right])
}

// Facing any one tree, the best other corners are the furthest round to the left and the right.
fn Spot.widest_corners(self, trees: [Spot]) -> (Size, Size, Size)? {
  ahead: Size = try trees.find_where(tree => tree != self)
  var left = ahead, right = ahead
  for index, tree in trees {
    if @sweep(trees[ahead], tree) < 0 {
      if @sweep(tree, trees[right]) > 0 { right = index }
    } else if @sweep(trees[left], tree) > 0 or @is_between(trees[ahead], tree) {
      left = index
    }
  }

  (ahead, left, right)
}

// How far `tree` is past `spot` in a direction, in that direction's own units.
spec fn lead(tree: Spot, spot: Spot, east: Int, north: Int) -> Int {
  (tree.x - spot.x) * east + (tree.y - spot.y) * north
}

// A spot that's past every tree, in any direction, never counts as being among them.
pub proof fn nothing_past_the_edge_is_among(spot: Spot, trees: [Spot], east: Int, north: Int) {
  require every tree in trees { lead(tree, spot, east, north) < 0 }
  claim not is_among(spot, trees)

  prove every a in trees {
    every b in trees {
      every c in trees { not spot.is_in_triangle(a, b, c) }
    }
  } by {
    some_corner_leads(spot, a, b, c, east, north)
  }
}

proof fn some_corner_leads(spot: Spot, a: Spot, b: Spot, c: Spot, east: Int, north: Int) {
  claim if spot.is_in_triangle(a, b, c) {
    lead(a, spot, east, north) >= 0
      or lead(b, spot, east, north) >= 0
      or lead(c, spot, east, north) >= 0
  }

  // The spot is an average of the corners, weighted by the sweeps.
  prove spot.sweep(b, c) * lead(a, spot, east, north)
      + spot.sweep(c, a) * lead(b, spot, east, north)
      + spot.sweep(a, b) * lead(c, spot, east, north)
    == 0
}
