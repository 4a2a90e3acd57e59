// What an outline says about a place, in README.md's words. The alignment puts the outline on the
// place's map.
import ./edge { Edge, micrometers }
import ./edge_rules { is_within, meets_ray }
import ./geometry { Alignment, Distance, Point }
import ./outline { Outline, Shape }
import ./spot { Spot }

// The program stops if a point is too far off to have a spot.
pub spec fn spot_of(point: Point) -> Spot { Spot.nearest(point) else Spot { x: 0, y: 0 } }

pub spec fn edges_of(shape: Shape, alignment: Alignment) -> List<Edge> {
  corners = shape.corners.map(corner => spot_of(alignment.apply(corner)))
  range_list(0, corners.size).map(at => Edge {
    from: corners[at],
    to: corners[if at + 1 == corners.size { 0 } else { at + 1 }],
  })
}

pub spec fn is_by_edge(edges: [Edge], spot: Spot, margin: Int) -> Bool {
  edges.any(edge => is_within(edge, spot, margin))
}

pub spec fn is_enclosed(edges: [Edge], spot: Spot) -> Bool {
  edges.count(edge => meets_ray(edge, spot)) % 2 == 1
}

// The place is in some area and in no hole. An area includes its edge, and a hole doesn't.
pub spec fn saw(outline: Outline, alignment: Alignment, place: Point) -> Bool {
  opaque

  spot = spot_of(place)
  (any shape in outline.shapes {
    edges = edges_of(shape, alignment)
    shape.kind is :area and (is_enclosed(edges, spot) or is_by_edge(edges, spot, 0))
  })
    and not (any shape in outline.shapes {
      edges = edges_of(shape, alignment)
      shape.kind is :hole and is_enclosed(edges, spot) and not is_by_edge(edges, spot, 0)
    })
}

// The place is inside a single area, at least the margin from its edge, and is at least that far
// outside every hole.
pub spec fn covers(outline: Outline, alignment: Alignment, place: Point, margin: Distance) -> Bool {
  opaque

  spot = spot_of(place)
  room = micrometers(margin) else return false
  (any shape in outline.shapes {
    edges = edges_of(shape, alignment)
    shape.kind is :area and is_enclosed(edges, spot) and not is_by_edge(edges, spot, room)
  })
    and not (any shape in outline.shapes {
      edges = edges_of(shape, alignment)
      shape.kind is :hole and (is_enclosed(edges, spot) or is_by_edge(edges, spot, room))
    })
}

// Whatever the margin, an outline never covers ground that it says wasn't seen.
pub proof fn covered_place_was_seen(
  outline: Outline,
  alignment: Alignment,
  place: Point,
  margin: Distance,
) {
  about covers(outline, alignment, place, margin)
  claim if covers(outline, alignment, place, margin) { saw(outline, alignment, place) }
}
