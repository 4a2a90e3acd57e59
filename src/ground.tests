import math { tau }
import random
import vectors { vec2 }
import ./contact { find_contact }
import ./outline { Shape }

pub fn rectangle(kind: Kind, west: F64, south: F64, east: F64, north: F64) -> Shape {
  Shape {
    kind,
    corners: [vec2(west, south), vec2(east, south), vec2(east, north), vec2(west, north)],
  }
}

fn along_row(shapes: List<Shape>, xs: [F64], margin: Micrometers) -> List<Standing> {
  standings(Outline { shapes }, Alignment.unmoved(), xs.map(x => vec2(x, 20.0)), margin)
}

test "a place is inside from exactly the margin in, and from exactly the margin past a hole" {
  shapes = [rectangle(:area, 0.0, 0.0, 40.0, 40.0), rectangle(:hole, 20.0, 10.0, 30.0, 30.0)][..]
  expect along_row(shapes, [-2.0, -1.999, 1.999, 2.0, 18.0, 18.001, 21.999, 22.0], 2_000_000)
    == [:outside, :border, :border, :inside, :inside, :border, :border, :outside]
  expect along_row(shapes, [-0.001, -0.0004, 0.001, 20.0, 20.001], 0)
    == [:outside, :border, :inside, :border, :outside]
}

test "the seam of two areas is a border unless they overlap" {
  (start, wanted) = each((20.0, Standing.border), (18.001, :border), (18.0, :inside))
  shapes = [rectangle(:area, 0.0, 0.0, 20.0, 40.0), rectangle(:area, start, 0.0, 40.0, 40.0)][..]
  expect along_row(shapes, [20.0], 2_000_000) == [wanted]
}

// The plain version adds up angles and measures in floats. Its maps are small enough for that to be
// exact where it matters.
fn plain_standing(corners: [Point], place: Point, margin: F64) -> Standing {
  var angle = 0.0
  for at, corner in corners {
    (a, b) = (corner - place, corners[(at + 1) % corners.size] - place)
    is_beside = a.dot(b - a) < 0.0 and b.dot(b - a) > 0.0
    (squared, scale) = if is_beside {
      (a.cross(b).powi(2), (b - a).dot(b - a))
    } else {
      (a.dot(a), 1.0)
    }

    if squared == 0.0 or squared < margin * margin * scale or b.dot(b) < margin * margin {
      return :border
    }

    angle += a.cross(b).atan2(a.dot(b))
  }

  if (angle / tau).round() % 2.0 == 0.0 { :outside } else { :inside }
}

fn in_millimeters(point: Point) -> Point { point.map(meters => (meters * 1000.0).round()) }

fn plain_standings(
  outline: Outline,
  kind: Kind,
  alignment: Alignment,
  place: Point,
  margin: F64,
) -> List<Standing> {
  outline.shapes.filter(shape => shape.kind == kind).map(shape => {
    corners = shape.corners.map(corner => in_millimeters(alignment.apply(corner)))
    plain_standing(corners, in_millimeters(place), margin * 1000.0)
  })
}

// The place is in some area and in no hole. An area includes its edge, and a hole doesn't.
pub fn plainly_saw(outline: Outline, place: Point) -> Bool {
  alignment = Alignment.unmoved()
  plain_standings(outline, :area, alignment, place, 0.0).any(found => found is not :outside)
    and not plain_standings(outline, :hole, alignment, place, 0.0).has(:inside)
}

// The place is inside a single area, at least the margin from its edge, and that far outside every
// hole.
pub fn plainly_covers(outline: Outline, alignment: Alignment, place: Point, margin: F64) -> Bool {
  plain_standings(outline, :area, alignment, place, margin).has(:inside)
    and plain_standings(outline, :hole, alignment, place, margin).all(found => found is :outside)
}

// A winding shape whose corners are on whole meters, from 0 to `width`.
fn any_corners(edit rng: random.Rng, width: Int) -> List<Point> {
  var corners = List<Spot>()
  for _ in 0..10 + rng.below(100) {
    corner = Spot { x: rng.below(width), y: rng.below(width) }
    if corners.has(corner) { continue }
    at = rng.below(corners.size + 1)
    corners.insert(at, corner)
    if corners.size >= 3 and find_contact(corners) is not none { _ = corners.remove(at) }
  }

  corners.map(corner => vec2(F64(corner.x), F64(corner.y)))
}

test "places stand where the plain version says, whatever the shapes and the margin" (seed: Int) {
  var rng = random.new(seed), shapes = List<Shape>()
  for count in 0..1 + rng.below(5) {
    kind: Kind = if count == 0 or rng.below(2) == 0 { :area } else { :hole }
    shapes.push(Shape { kind, corners: any_corners(edit rng, 5 + rng.below(26)) })
  }

  // Half meters often put a place on an edge, level with a corner or exactly the margin away.
  outline = Outline { shapes }
  alignment = Alignment([0.0, 0.0, tau / 4.0, 0.4][rng.below(4)], vec2(F64(rng.below(9)), 0.0))
  places = List.filled_by(rng.below(300), _ => {
    alignment.apply(vec2(F64(rng.below(70) - 5), F64(rng.below(70) - 5)).scale(0.5))
  })

  margin: Distance = [0.001, 0.5, 1.0, 2.5][rng.below(4)]
  expect saw_each(outline, places) == places.map(place => plainly_saw(outline, place))
  expect covers_each(outline, alignment, places, margin)
    == places.map(place => plainly_covers(outline, alignment, place, margin))
}

test "many places in one spot all get its standing" {
  shapes = [rectangle(:area, 0.0, 0.0, 40.0, 40.0)][..]
  expect along_row(shapes, List.filled(50, 0.0), 0) == List.filled(50, Standing.border)
}

test "the places of several jobs get their own answers" {
  var rng = random.new(1)
  outline = Outline { shapes: [Shape { kind: :area, corners: any_corners(edit rng, 30) }] }
  places = List.filled_by(5 * spots_per_job, _ => vec2(rng.float(), rng.float()).scale(30.0))
  expect saw_each(outline, places) == places.map(place => plainly_saw(outline, place))
}
