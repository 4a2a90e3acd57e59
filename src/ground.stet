// Where places stand in an outline. The places are halved again and again, and each half only looks
// at the edges that pass by it. Unlike a table of cells, that stays quick when the edges are long.
part ground_proofs

import parallel
import ./edge { Edge, Micrometers, edges_around, micrometers }
import ./edge_rules { edge_past_the_margin_is_clear, is_within, leftness, meets_ray }
import ./geometry { Alignment, Distance, Point }
import ./ground_rules { covers, edges_of, is_by_edge, is_enclosed, saw, spot_of }
import ./outline { Kind, Outline, Shape }
import ./spot { Millimeters, Spot }

// A place is on the border of a shape if it's on an edge, or less than a margin from one. It's
// inside an outline if it's inside some area and outside every hole, and outside if it's inside
// some hole or outside every area.
type Standing = inside | border | outside

// Says for each place whether it's in some area and in no hole. An area includes its edge, and a
// hole doesn't. The places are in the outline's own coordinates.
pub fn saw_each(outline: Outline, places: [Point]) -> List<Bool> {
  claim result.size == places.size
    and every at, place in places { result[at] == saw(outline, Alignment.unmoved(), place) }

  standings(outline, Alignment.unmoved(), places, 0).map(found => found is not :outside)
}

// Says for each place whether it's inside a single area and outside every hole, with `margin` to
// spare. The alignment puts the outline on the places' map.
pub fn covers_each(
  outline: Outline,
  alignment: Alignment,
  places: [Point],
  margin: Distance,
) -> List<Bool> {
  claim result.size == places.size
    and every at, place in places { result[at] == covers(outline, alignment, place, margin) }

  room = micrometers(margin) else panic("a distance has a limit")
  standings(outline, alignment, places, room).map(found => found is :inside)
}

fn standings(
  outline: Outline,
  alignment: Alignment,
  places: [Point],
  margin: Micrometers,
) -> List<Standing> {
  claim result.size == places.size and every at, place in places {
    result[at] == standing_in(outline, alignment, spot_of(place), margin)
  }

  views = outline.shapes.map(shape => View(shape, alignment))
  locate(views, places.map(place => Spot(place)), margin)
}

const spots_per_box = 8
const spots_per_job = 1024

fn locate(views: [View], spots: [Spot], margin: Micrometers) -> List<Standing> {
  claim result.size == spots.size
    and every at, spot in spots { result[at] == standing_among(views, spot, margin) }

  box = Box.around(spots) else return []
  nearby = narrowed(views, box, margin)
  if spots.size <= spots_per_box or box.low == box.high or nearby.all(view => view.is_settled()) {
    return spots.map(spot => standing(nearby, spot, margin))
  }

  first = spots.filter(spot => box.is_in_first_half(spot))
  second = spots.filter(spot => not box.is_in_first_half(spot))
  (of_first, of_second) = if spots.size <= spots_per_job {
    (locate(nearby, first, margin), locate(nearby, second, margin))
  } else {
    parallel.both_complete(
      () => locate(nearby, first, margin),
      () => locate(nearby, second, margin),
    )
  }

  var found = List<Standing>(), firsts = 0
  for at, spot in spots {
    invariant firsts == spots[..at].count(done => box.is_in_first_half(done))
    invariant found.size == at
      and every done in 0..at { found[done] == standing_among(nearby, spots[done], margin) }

    proof place_in_half(spots, at, box)
    found.push(if box.is_in_first_half(spot) { of_first[firsts] } else { of_second[at - firsts] })
    firsts += Int(box.is_in_first_half(spot))
  }

  found
}

// Once a shape holds the whole box, the others of its kind make no difference there.
fn narrowed(views: [View], box: Box, margin: Micrometers) -> List<View> {
  claim every spot: Spot {
    if box.has(spot) {
      standing_among(result, spot, margin) == standing_among(views, spot, margin)
    }
  }

  var nearby = views.filter_map(view => view.within(box, margin))
  for kind in Kind.all {
    invariant every spot: Spot {
      if box.has(spot) {
        standing_among(nearby, spot, margin) == standing_among(views, spot, margin)
      }
    }

    if nearby.any(view => view.kind == kind and view.is_settled() and view.is_odd) {
      spec before = nearby
      nearby.retain(view => view.kind != kind)
      nearby.push(View { kind, is_odd: true })
      prove every spot: Spot {
        standing_among(nearby, spot, margin) == standing_among(before, spot, margin)
      } by {
        whole_shape_stands_for_its_kind(before, nearby, kind, spot, margin)
      }
    }
  }

  nearby
}

fn standing(views: [View], spot: Spot, margin: Micrometers) -> Standing {
  claim result == standing_among(views, spot, margin)

  var in_area = false, by_area = false, by_hole = false
  for view in views {
    match (view.kind, view.standing(spot, margin)) {
      (:area, :inside) => in_area = true
      (:area, :border) => by_area = true
      (:hole, :inside) => return :outside
      (:hole, :border) => by_hole = true
      (_, :outside) => {}
    }
  }

  if in_area and not by_hole { :inside } else if in_area or by_area { :border } else { :outside }
}

// A shape, as it looks from a box. A spot is in it if a ray that goes east from there passes
// through an odd number of edges. For an edge that's well east of the box, that only depends on
// which of its ends are north of the spot, so it's replaced by the levels of those ends.
type View {
  kind: Kind,
  edges: List<Edge> = [],
  levels: List<Millimeters> = [],
  is_odd: Bool = false,  // an odd number of levels were north of the whole box, and were left out
}

fn View.new(shape: Shape, alignment: Alignment) -> View {
  claim result.kind == shape.kind
    and result.edges == edges_of(shape, alignment)
    and result.levels.is_empty()
    and not result.is_odd

  corners = shape.corners.map(corner => Spot(alignment.apply(corner)))
  View { kind: shape.kind, edges: edges_around(corners) }
}

fn View.standing(self, spot: Spot, margin: Micrometers) -> Standing {
  claim result == @standing_of(spot, margin)

  if @edges.any(edge => edge.is_near(spot, margin)) { return :border }
  passed = @edges.count(edge => edge.is_east_of(spot)) + @levels.count(level => level > spot.y)
  if (passed % 2 == 1) != @is_odd { :inside } else { :outside }
}

// Every spot of the box has the same standing.
fn View.is_settled(self) -> Bool { @edges.is_empty() and @levels.is_empty() }

// Returns the view from a smaller box, or none if all of that is outside the shape.
fn View.within(self, box: Box, margin: Micrometers) -> View? {
  claim if result is some(smaller) { smaller.kind == @kind }
  claim every spot: Spot {
    if box.has(spot) {
      @standing_of(spot, margin)
        == if result is some(smaller) { smaller.standing_of(spot, margin) } else { :outside }
    }
  }

  var view = View { kind: @kind, is_odd: @is_odd }
  for at, level in @levels {
    invariant every spot: Spot {
      if box.has(spot) {
        view.has_odd_levels(spot) == (@is_odd != is_odd_north(@levels[..at], spot))
      }
    }

    view.add_level(level, box)
  }

  for at, edge in @edges {
    invariant every spot: Spot {
      if box.has(spot) {
        is_by_edge(view.edges, spot, margin) == is_by_edge(@edges[..at], spot, margin)
      }
    }

    invariant every spot: Spot {
      if box.has(spot) {
        (view.has_odd_levels(spot) != is_enclosed(view.edges, spot))
          == (@has_odd_levels(spot) != is_enclosed(@edges[..at], spot))
      }
    }

    match box.bearing(edge, margin) {
      :close => view.edges.push(edge)
      :east => {
        view.add_level(edge.from.y, box)
        view.add_level(edge.to.y, box)
      }
      :elsewhere => {}
    }
  }

  if view.is_settled() and not view.is_odd { none } else { view }
}

// Two of the same level cancel out, so a run of edges leaves only its two ends.
fn View.add_level(edit self, level: Millimeters, box: Box) {
  claim @kind == old @kind and @edges == old @edges
  claim every spot: Spot {
    if box.has(spot) {
      @has_odd_levels(spot) == ((old self).has_odd_levels(spot) != (level > spot.y))
    }
  }

  if level > box.high.y {
    @is_odd = not @is_odd
  } else if @levels.last() == level {
    _ = @levels.pop()
  } else if level > box.low.y {
    @levels.push(level)
  }
}

type Box { low: Spot, high: Spot }

fn Box.around(spots: [Spot]) -> Box? {
  claim if result is some(box) {
    every spot in spots { box.has(spot) }
  } else {
    spots.is_empty()
  }

  var low = try spots.first(), high = low
  for spot in spots {
    low = Spot { x: min(low.x, spot.x), y: min(low.y, spot.y) }
    high = Spot { x: max(high.x, spot.x), y: max(high.y, spot.y) }
  }

  Box { low, high }
}

fn Box.is_in_first_half(self, spot: Spot) -> Bool {
  if @high.x - @low.x >= @high.y - @low.y {
    2 * spot.x <= @low.x + @high.x
  } else {
    2 * spot.y <= @low.y + @high.y
  }
}

type Bearing = close | east | elsewhere

fn Box.bearing(self, edge: Edge, margin: Micrometers) -> Bearing {
  claim every spot: Spot {
    if @has(spot) { result.is_true_of(edge, spot, margin) }
  }

  (from, to, room) = (edge.from, edge.to, margin.ceil_div(1000))
  prove every spot: Spot {
    if @has(spot) { has_bearings(self, edge, spot, margin, room) }
  } by {
    bearings_hold(self, edge, spot, margin, room)
  }

  if max(from.y, to.y) < @low.y - room or min(from.y, to.y) > @high.y + room { return :elsewhere }
  if max(from.x, to.x) < @low.x - room { return :elsewhere }
  if min(from.x, to.x) > @high.x + room { return :east }

  // A slanting edge may pass one of the box's corners. These are twice the side of the box's
  // center, and twice the most that the side can differ within `room` of the box.
  middle = edge.side(@low) + edge.side(@high)
  spread = i128((to.x - from.x).abs()) * (@high.y - @low.y + 2 * room)
    + i128((to.y - from.y).abs()) * (@high.x - @low.x + 2 * room)
  if middle.abs() <= spread { return :close }
  if (middle > 0) == (to.y > from.y) { :east } else { :elsewhere }
}
