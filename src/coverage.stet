// The ground that a survey is known to have seen. Without an outline, this is wherever its own
// trees are close by on all sides. Unlike a convex hull, that leaves out bays and wide holes.
import vectors { vec2 }
import ./cells { Bounds }
import ./geometry { Alignment, Distance, Point, distance_squared }
import ./ground
import ./ground_rules
import ./outline { Outline }
import ./point_index { PointIndex }
import ./spot { Spot }
import ./surround { is_among, is_in_triangle, is_surrounded, may_be_on_edge }
import ./survey { Survey }

// The alignment puts the survey on the map that's asked about. Only trees within `reach` of a place
// count toward surrounding it.
pub data Coverage {
  survey: read Survey,
  alignment: Alignment,
  reach: Distance,
  outline: read Outline? = none,
}

// The point stands in a triangle of the survey's aligned trees, each within reach of it.
pub spec fn Coverage.surrounds(self, point: Point) -> Bool {
  opaque

  spot = Spot.nearest(point) else return false
  any a: Spot {
    any b: Spot {
      any c: Spot {
        @has_tree_near(point, a)
          and @has_tree_near(point, b)
          and @has_tree_near(point, c)
          and is_in_triangle(spot, a, b, c)
      }
    }
  }
}

spec fn Coverage.has_tree(self, tree: Point) -> Bool {
  any position in @survey.positions { identical(@alignment.apply(position), tree) }
}

spec fn Coverage.has_tree_near(self, point: Point, spot: Spot) -> Bool {
  any position in @survey.positions {
    tree = @alignment.apply(position)
    distance_squared(tree, point) <= @reach * @reach and Spot.nearest(tree) == spot
  }
}

// The survey surrounds the place, and each corner of the square that's `margin` from it each way.
spec fn Coverage.trees_cover(self, place: Point, margin: Distance) -> Bool {
  @surrounds(place)
    and @surrounds(place + vec2(margin, margin))
    and @surrounds(place + vec2(margin, -margin))
    and @surrounds(place + vec2(-margin, margin))
    and @surrounds(place + vec2(-margin, -margin))
}

// Given an outline, the reach plays no part.
pub spec fn Coverage.covers(self, place: Point, margin: Distance) -> Bool {
  drawn = @outline else return @trees_cover(place, margin)
  @survey.size() > 0 and ground_rules.covers(drawn, @alignment, place, margin)
}

// The survey saw this position of its own map, or has no outline.
pub spec fn Coverage.saw(self, position: Point) -> Bool {
  drawn = @outline else return true
  ground_rules.saw(drawn, Alignment.unmoved(), position)
}

pub spec fn Coverage.spots(self) -> List<Spot> {
  @survey.positions.filter_map(tree => Spot.nearest(@alignment.apply(tree)))
}

// By `nothing_past_the_edge_is_among`, a place that's covered without an outline is then never
// past all of the survey's trees.
pub proof fn covered_place_is_among_the_trees(coverage: Coverage, place: Point, margin: Distance) {
  require coverage.outline is none, coverage.covers(place, margin)
  claim Spot.nearest(place) is some(spot) and is_among(spot, coverage.spots())
}

// Says for each of these trees of its own whether the survey saw its place. That's decided before
// they're aligned, which could round a tree off the outline's edge.
pub fn Coverage.saw_each(self, trees: [Size]) -> List<Bool> {
  proved require every tree in trees { @survey.has(tree) }
  claim result.size == trees.size
    and every at, tree in trees { result[at] == @saw(@survey.positions[tree]) }

  drawn = @outline else return List.filled(trees.size, true)
  ground.saw_each(drawn, trees.map(tree => @survey.positions[tree]))
}

// Says for each place whether the survey would have mapped a treetop there, even if it had seemed
// to be up to `margin` away.
pub fn Coverage.covers_each(self, places: [Point], margin: Distance) -> List<Bool> {
  claim result.size == places.size and every at, place in places {
    if result[at] or @outline is not none { result[at] == @covers(place, margin) }
  }

  drawn = @outline else return @trees_cover_each(places, margin)

  // A survey with no trees can't be aligned, so its outline could be anywhere.
  if @survey.size() == 0 { return List.filled(places.size, false) }
  ground.covers_each(drawn, @alignment, places, margin)
}

const places_per_job = 128

fn Coverage.trees_cover_each(self, places: [Point], margin: Distance) -> List<Bool> {
  claim result.size == places.size and every at, place in places {
    if result[at] { @trees_cover(place, margin) }
  }

  var verdicts = List.filled<Bool?>(places.size, none)
  verdicts.parallel_chunks(places_per_job, (start, edit part) => {
    for offset, edit verdict in part { verdict = @clear_verdict(places[start + offset], margin) }
  })

  prove every at, verdict in verdicts {
    if verdict == true { @trees_cover(places[at], margin) }
  }

  // On the very edge of the nearby trees, the k-d tree's order decides.
  trees = if verdicts.any(verdict => verdict is none) {
    @survey.positions.map(tree => @alignment.apply(tree))
  } else {
    []
  }

  index = PointIndex(trees)
  List.filled_by(places.size, at => {
    verdicts[at] else @edge_verdict(places[at], margin, trees, index)
  })
}

fn Coverage.edge_verdict(
  self,
  place: Point,
  margin: Distance,
  trees: [Point],
  index: PointIndex,
) -> Bool {
  proved require index.is_made_from(trees) and every tree in trees { @has_tree(tree) }
  claim if result { @trees_cover(place, margin) }

  with_margin(place, margin).all(point => {
    @is_surrounded_by(point, index.in_circle(point, @reach).map(tree => Spot(trees[tree])))
  })
}

fn Coverage.is_surrounded_by(self, point: Point, nearby: [Spot]) -> Bool {
  proved require every spot in nearby { @has_tree_near(point, spot) }
  claim if result { @surrounds(point) }

  is_surrounded(Spot(point), nearby)
}

fn with_margin(place: Point, margin: Distance) -> [Point; 5] {
  [
    place,
    place + vec2(margin, margin),
    place + vec2(margin, -margin),
    place + vec2(-margin, margin),
    place + vec2(-margin, -margin),
  ]
}

// Returns none if the answer could depend on the order of the trees.
fn Coverage.clear_verdict(self, place: Point, margin: Distance) -> Bool? {
  claim if result == true { @trees_cover(place, margin) }

  if @trees_past_corners(place, margin) is some(corners)
      and with_margin(place, margin).all(point => @is_between(point, corners)) {
    return true
  }

  var is_clear = true, nearby = List<Spot>()
  points = with_margin(place, margin)
  for at, point in points {
    invariant if is_clear {
      every done in points[..at] { @surrounds(done) }
    }

    nearby.clear()
    @each_near(point, @reach, tree => {
      if distance_squared(tree, point) <= @reach * @reach { nearby.push(Spot(tree)) }
    })

    if may_be_on_edge(Spot(point), nearby) {
      is_clear = false
    } else if not @is_surrounded_by(point, nearby) {
      return false
    }
  }

  if is_clear { true } else { none }
}

// This is more than rounding to a Spot can move two points.
const slack = 0.002

// In the midst of a forest, the same four trees usually surround the place and all of its margin.
// This returns them counterclockwise.
fn Coverage.trees_past_corners(self, place: Point, margin: Distance) -> [Point; 4]? {
  claim if result is some(trees) {
    every tree in trees { @has_tree(tree) }
  }

  radius = min(@reach - 1.5 * margin - slack, 4.0 * @survey.stand.cells.side() + 2.0 * margin)
  if radius <= margin { return none }

  var corners: [Point?; 4] = [none; 4]
  @each_near(place, radius, tree => {
    invariant every corner in corners {
      if corner is some(found) { @has_tree(found) }
    }

    offset = tree - place
    is_past = (offset.x.abs() > margin + slack)
      & (offset.y.abs() > margin + slack)
      & (offset.length_squared() <= radius * radius)
    if is_past {
      corners[2 * Int(offset.x > 0.0) + Int(offset.y > 0.0)] = tree
    }
  })

  [south_west, north_west, south_east, north_east] = corners
  [try south_west, try south_east, try north_east, try north_west]
}

// Says exactly whether these trees, which go counterclockwise, surround the point within reach.
fn Coverage.is_between(self, point: Point, trees: [Point; 4]) -> Bool {
  proved require every tree in trees { @has_tree(tree) }
  claim if result { @surrounds(point) }

  if not trees.all(tree => distance_squared(tree, point) <= @reach * @reach) { return false }
  (spot, a, b, c, d) = (Spot(point), Spot(trees[0]), Spot(trees[1]), Spot(trees[2]), Spot(trees[3]))
  is_in_triangle(spot, a, b, c) or is_in_triangle(spot, a, c, d)
}

// Visits every aligned tree that's within `radius` of the place, and some others.
inline fn Coverage.each_near(self, place: Point, radius: F64, visit: fn(Point)) {
  // An alignment may stretch by a billionth, so its inverse isn't exact.
  error = 1e-8 * (place.abs() + @alignment.shift.abs()).dot(vec2(1.0, 1.0)) + slack
  cells = @survey.stand.cells
  cells.each_near(Bounds.around(@alignment.inverse().apply(place), radius + error), slot => {
    visit(@aligned_tree(slot))
  })
}

inline fn Coverage.aligned_tree(self, slot: Size) -> Point {
  claim @has_tree(result)

  @alignment.apply(@survey.stand.cells.points[slot])
}
