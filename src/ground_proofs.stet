// What a view and a bearing mean, and why a box may leave edges out.
part of ground

spec fn Box.has(self, spot: Spot) -> Bool {
  @low.x <= spot.x <= @high.x and @low.y <= spot.y <= @high.y
}

spec fn is_odd_north(levels: [Millimeters], spot: Spot) -> Bool {
  levels.count(level => level > spot.y) % 2 == 1
}

spec fn View.has_odd_levels(self, spot: Spot) -> Bool { @is_odd != is_odd_north(@levels, spot) }

spec fn View.standing_of(self, spot: Spot, margin: Int) -> Standing {
  if is_by_edge(@edges, spot, margin) { return :border }
  if is_enclosed(@edges, spot) != @has_odd_levels(spot) { :inside } else { :outside }
}

spec fn has_view(views: [View], kind: Kind, wanted: Standing, spot: Spot, margin: Int) -> Bool {
  any view in views {
    view.kind == kind and view.standing_of(spot, margin) == wanted
  }
}

spec fn standing_among(views: [View], spot: Spot, margin: Int) -> Standing {
  if has_view(views, :hole, :inside, spot, margin) { return :outside }
  if has_view(views, :area, :inside, spot, margin) {
    return if has_view(views, :hole, :border, spot, margin) { :border } else { :inside }
  }

  if has_view(views, :area, :border, spot, margin) { :border } else { :outside }
}

spec fn standing_in(outline: Outline, alignment: Alignment, spot: Spot, margin: Int) -> Standing {
  views = outline.shapes.map(shape => View { kind: shape.kind, edges: edges_of(shape, alignment) })
  standing_among(views, spot, margin)
}

spec fn Bearing.is_true_of(self, edge: Edge, spot: Spot, margin: Int) -> Bool {
  is_level = (edge.from.y > spot.y) != (edge.to.y > spot.y)
  match self {
    :close => true
    :east => not is_within(edge, spot, margin) and meets_ray(edge, spot) == is_level
    :elsewhere => not is_within(edge, spot, margin) and not meets_ray(edge, spot)
  }
}

proof fn place_in_half(spots: [Spot], at: Int, box: Box) {
  spec firsts = spots[..at].count(spot => box.is_in_first_half(spot))

  require 0 <= at < spots.size

  claim if box.is_in_first_half(spots[at]) {
    spots.filter(spot => box.is_in_first_half(spot)).get(firsts) == spots[at]
  } else {
    spots.filter(spot => not box.is_in_first_half(spot)).get(at - firsts) == spots[at]
  }

  place_in_filter(spots, at, spot => box.is_in_first_half(spot))
  place_in_filter(spots, at, spot => not box.is_in_first_half(spot))
}

proof fn place_in_filter(spots: [Spot], at: Int, is_kept: fn(Spot) -> Bool) {
  require 0 <= at < spots.size
  claim if is_kept(spots[at]) {
    spots.filter(is_kept).get(spots[..at].count(is_kept)) == spots[at]
  }

  if at < spots.size - 1 { place_in_filter(spots[..spots.size - 1], at, is_kept) }
}

proof fn whole_shape_stands_for_its_kind(
  before: [View],
  after: [View],
  kind: Kind,
  spot: Spot,
  margin: Int,
) {
  require any view in before { view.kind == kind and view.is_settled() and view.is_odd }
  require after == before.filter(view => view.kind != kind) + [View { kind, is_odd: true }]
  claim standing_among(after, spot, margin) == standing_among(before, spot, margin)
}

// What each of `Box.bearing`'s tests says about one spot.
spec fn has_bearings(box: Box, edge: Edge, spot: Spot, margin: Int, room: Int) -> Bool {
  (from, to) = (edge.from, edge.to)
  middle = leftness(edge, box.low) + leftness(edge, box.high)
  spread = (to.x - from.x).abs() * (box.high.y - box.low.y + 2 * room)
    + (to.y - from.y).abs() * (box.high.x - box.low.x + 2 * room)
  (is_east, is_elsewhere) =
    (Bearing.east.is_true_of(edge, spot, margin), Bearing.elsewhere.is_true_of(edge, spot, margin))
  (if max(from.y, to.y) < box.low.y - room or min(from.y, to.y) > box.high.y + room {
    is_elsewhere
  })
    and (if max(from.x, to.x) < box.low.x - room { is_elsewhere })
    and (if min(from.x, to.x) > box.high.x + room { is_east })
    and (if middle.abs() > spread {
      if (middle > 0) == (to.y > from.y) { is_east } else { is_elsewhere }
    })
}

proof fn bearings_hold(box: Box, edge: Edge, spot: Spot, margin: Int, room: Int) {
  require box.has(spot), 0 <= margin <= 1000 * room
  claim has_bearings(box, edge, spot, margin, room)

  (from, to) = (edge.from, edge.to)
  if max(from.y, to.y) < box.low.y - room {
    edge_past_the_margin_is_clear(edge, spot, 0, -1, margin)
  }

  if min(from.y, to.y) > box.high.y + room {
    edge_past_the_margin_is_clear(edge, spot, 0, 1, margin)
  }

  if max(from.x, to.x) < box.low.x - room {
    edge_past_the_margin_is_clear(edge, spot, -1, 0, margin)
  }

  if min(from.x, to.x) > box.high.x + room {
    edge_past_the_margin_is_clear(edge, spot, 1, 0, margin)
  }

  ray_meets_what_is_east(edge, spot)

  // The spot is no farther from the box's center than its corners are.
  (run, rise) = (to.x - from.x, to.y - from.y)
  (east, north) = (2 * spot.x - box.low.x - box.high.x, 2 * spot.y - box.low.y - box.high.y)
  product_is_within(run, north, box.high.y - box.low.y)
  product_is_within(rise, east, box.high.x - box.low.x)
  mul_monotonic(margin, 1000 * room, run.abs() + rise.abs())
  edge_rules.edge_far_from_its_line_is_clear(edge, spot, margin)
}

proof fn product_is_within(a: Int, b: Int, limit: Int) {
  require b.abs() <= limit
  claim (a * b).abs() <= a.abs() * limit
}

proof fn ray_meets_what_is_east(edge: Edge, spot: Spot) {
  claim if max(edge.from.x, edge.to.x) < spot.x { not meets_ray(edge, spot) }
  claim if min(edge.from.x, edge.to.x) > spot.x {
    meets_ray(edge, spot) == ((edge.from.y > spot.y) != (edge.to.y > spot.y))
  }
}
