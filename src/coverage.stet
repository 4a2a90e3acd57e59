// The ground that a survey is known to have seen. A survey has no outline, so this is wherever its
// own trees are close by on all sides. Unlike a convex hull, that leaves out bays and wide holes.
import parallel
import vectors { vec2 }
import ./cells { Bounds }
import ./geometry { Alignment, Distance, Point, distance_squared }
import ./point_index { PointIndex }
import ./surround { Spot, is_among }
import ./survey { Survey }

// The alignment puts the survey on the map that's asked about. Only trees within `reach` of a place
// count toward surrounding it.
pub data Coverage { survey: read Survey, alignment: Alignment, reach: Distance }

pub spec fn Coverage.spots(self) -> List<Spot> {
  @survey.positions.map(tree => Spot(@alignment.apply(tree)))
}

const places_per_job = 128

// Says for each place whether the survey would have mapped a treetop there, even if it had seemed
// to be up to `margin` away.
pub fn Coverage.covers_each(self, places: [Point], margin: Distance) -> List<Bool> {
  tested claim result.size == places.size and every at, place in places {
    if result[at] { is_among(Spot(place), @spots()) }
  }

  verdicts = parallel
    .map(places.chunks(places_per_job).list(), part => {
      part.map(place => @clear_verdict(place, margin))
    })
    .flatten()

  // On the very edge of the nearby trees, the k-d tree's order decides.
  trees = if verdicts.any(verdict => verdict is none) {
    @survey.positions.map(tree => @alignment.apply(tree))
  } else {
    []
  }

  index = PointIndex(trees)
  List.filled_by(places.size, at => {
    verdicts[at] else with_margin(places[at], margin).all(point => {
      Spot(point).is_surrounded(index.in_circle(point, @reach).map(tree => Spot(trees[tree])))
    })
  })
}

fn with_margin(place: Point, margin: Distance) -> [Point; 5] {
  [
    place,
    place + vec2(margin, margin),
    place + vec2(margin, -margin),
    place + vec2(-margin, margin),
    place + vec2(-margin, -margin),
  ]
}

// Returns none if the answer could depend on the order of the trees.
fn Coverage.clear_verdict(self, place: Point, margin: Distance) -> Bool? {
  if @has_tree_past_each_corner(place, margin) { return true }

  var is_clear = true, nearby = List<Spot>()
  for point in with_margin(place, margin) {
    nearby.clear()
    @each_near(point, @reach, tree => {
      if distance_squared(tree, point) <= @reach * @reach { nearby.push(Spot(tree)) }
    })

    if Spot(point).may_be_on_edge(nearby) {
      is_clear = false
    } else if not Spot(point).is_surrounded(nearby) {
      return false
    }
  }

  if is_clear { true } else { none }
}

// This is more than rounding to a Spot can move two points.
const slack = 0.002

// In the midst of a forest, the same four trees usually surround the place and all of its margin.
fn Coverage.has_tree_past_each_corner(self, place: Point, margin: Distance) -> Bool {
  radius = min(@reach - 1.5 * margin - slack, 4.0 * @survey.stand.cells.side() + 2.0 * margin)
  if radius <= margin { return false }

  var corners = 0
  @each_near(place, radius, tree => {
    offset = tree - place
    is_past = (offset.x.abs() > margin + slack)
      & (offset.y.abs() > margin + slack)
      & (offset.length_squared() <= radius * radius)
    corners |= Int(is_past) << (2 * Int(offset.x > 0.0) + Int(offset.y > 0.0))
  })

  corners == 0b1111
}

// Visits every aligned tree that's within `radius` of the place, and some others.
inline fn Coverage.each_near(self, place: Point, radius: F64, visit: fn(Point)) {
  // An alignment may stretch by a billionth, so its inverse isn't exact.
  error = 1e-8 * (place.abs() + @alignment.shift.abs()).dot(vec2(1.0, 1.0)) + slack
  cells = @survey.stand.cells
  cells.each_near(Bounds.around(@alignment.inverse().apply(place), radius + error), slot => {
    visit(@alignment.apply(cells.points[slot]))
  })
}
