// The ground that a survey is known to have seen. A survey has no outline, so this is wherever its
// own trees are close by on all sides. Unlike a convex hull, that leaves out bays and wide holes.
import vectors { vec2 }
import ./geometry { Distance, Point }
import ./point_index { PointIndex }
import ./surround { Spot, is_among }

pub type Coverage { pub readonly trees: List<Spot>, index: PointIndex, reach: Distance }

// Only trees within `reach` of a place count toward surrounding it.
pub fn Coverage.new(trees: [Point], reach: Distance) -> Coverage {
  claim result.trees == trees.map(tree => Spot(tree))

  Coverage { trees: trees.map(tree => Spot(tree)), index: PointIndex(trees), reach }
}

// Says whether the survey would have mapped a treetop at `point`, even if it had seemed to be up to
// `margin` away.
pub fn Coverage.covers(self, point: Point, margin: Distance) -> Bool {
  claim if result { is_among(Spot(point), @trees) }

  corners = [vec2(1.0, 1.0), vec2(1.0, -1.0), vec2(-1.0, 1.0), vec2(-1.0, -1.0)]
  @surrounds(point) and corners.all(corner => @surrounds(point + corner.scale(margin)))
}

fn Coverage.surrounds(self, point: Point) -> Bool {
  Spot(point).is_surrounded(@trees, @index.in_circle(point, @reach))
}
