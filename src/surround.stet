// Decides whether a spot has trees on all sides. It works in whole millimeters, where the answer is
// exact even for trees that stand in a straight line.
import ./spot { Spot }

fn is_between(spot: Spot, a: Spot, b: Spot) -> Bool {
  spot.sweep(a, b) == 0
    and i128(a.x - spot.x) * i128(b.x - spot.x) + i128(a.y - spot.y) * i128(b.y - spot.y) < 0
}

// The corners go counterclockwise. A side counts as inside, and a flat triangle holds nothing.
pub fn is_in_triangle(spot: Spot, a: Spot, b: Spot, c: Spot) -> Bool {
  (ab, bc, ca) = (spot.sweep(a, b), spot.sweep(b, c), spot.sweep(c, a))
  ab >= 0 and bc >= 0 and ca >= 0 and ab + bc + ca > 0
}

pub spec fn is_among(spot: Spot, trees: [Spot]) -> Bool {
  any a in trees {
    any b in trees {
      any c in trees { is_in_triangle(spot, a, b, c) }
    }
  }
}

pub fn is_surrounded(spot: Spot, trees: [Spot]) -> Bool {
  claim if result { is_among(spot, trees) }

  (ahead, left, right) = widest_corners(spot, trees) else return false
  is_in_triangle(spot, trees[ahead], trees[left], trees[right])
}

// Unless this is true, `is_surrounded` gives the same answer for these trees in any order.
pub fn may_be_on_edge(spot: Spot, trees: [Spot]) -> Bool {
  (ahead, left, right) = widest_corners(spot, trees) else return false
  is_between(spot, trees[ahead], trees[left]) or is_between(spot, trees[left], trees[right])
}

// Facing any one tree, the best other corners are the furthest round to the left and the right.
fn widest_corners(spot: Spot, trees: [Spot]) -> (Size, Size, Size)? {
  ahead: Size = try trees.find_where(tree => tree != spot)
  var left = ahead, right = ahead
  for index, tree in trees {
    if spot.sweep(trees[ahead], tree) < 0 {
      if spot.sweep(tree, trees[right]) > 0 { right = index }
    } else if spot.sweep(trees[left], tree) > 0 or is_between(spot, trees[ahead], tree) {
      left = index
    }
  }

  (ahead, left, right)
}

// How far `tree` is past `spot` in a direction, in that direction's own units.
spec fn lead(tree: Spot, spot: Spot, east: Int, north: Int) -> Int {
  (tree.x - spot.x) * east + (tree.y - spot.y) * north
}

// A spot that's past every tree, in any direction, never counts as being among them.
pub proof fn nothing_past_the_edge_is_among(spot: Spot, trees: [Spot], east: Int, north: Int) {
  require every tree in trees { lead(tree, spot, east, north) < 0 }
  claim not is_among(spot, trees)

  prove every a in trees {
    every b in trees {
      every c in trees { not is_in_triangle(spot, a, b, c) }
    }
  } by {
    some_corner_leads(spot, a, b, c, east, north)
  }
}

proof fn some_corner_leads(spot: Spot, a: Spot, b: Spot, c: Spot, east: Int, north: Int) {
  claim if is_in_triangle(spot, a, b, c) {
    lead(a, spot, east, north) >= 0
      or lead(b, spot, east, north) >= 0
      or lead(c, spot, east, north) >= 0
  }

  // The spot is an average of the corners, weighted by the sweeps.
  prove spot.sweep(b, c) * lead(a, spot, east, north)
      + spot.sweep(c, a) * lead(b, spot, east, north)
      + spot.sweep(a, b) * lead(c, spot, east, north)
    == 0
}
