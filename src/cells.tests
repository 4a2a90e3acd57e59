import random

fn expect_circle(points: [Point], cells: Cells, center: Point, radius: F64) {
  everything = List.filled_by(points.size, index => u32(index))
  expect cells.in_circle(center, radius).map(slot => cells.indexes[slot]).sorted()
    == everything.filter(index => distance_squared(points[index], center) <= radius * radius)
}

// With so few positions, ties are common.
type Crowded = Int where -5 <= it <= 5
type Small = Int where 1 <= it <= 8

fn point_at(spot: (Crowded, Crowded)) -> Point { vec2(F64(spot.0), F64(spot.1)) }

test "a search agrees with looking at every point" (
  spots: List<(Crowded, Crowded)>,
  place: (Crowded, Crowded),
  radius: Small,
) {
  points = spots.map(point_at)
  expect_circle(points, Cells(points), point_at(place), F64(radius))
}

type Shape = outliers | clusters | transect | line

fn points_in(shape: Shape) -> List<Point> {
  var rng = random.new(1)
  List.filled_by(900, at => {
    (a, b) = (rng.float(), rng.float())
    match shape {
      :outliers => if at < 2 {
        vec2(1e9, -1e9).scale(F64(2 * at - 1))
      } else {
        vec2(a, b).scale(300.0)
      }
      :clusters => vec2(a + F64(at % 3) * 777.0, b + F64(at % 3 / 2) * 555.0).scale(170.0)
      :transect => vec2(2000.0 * a + 20.0 * b, 20.0 * b - 2000.0 * a)
      :line => vec2(5.0, 9000.0 * a)
    }
  })
}

test "cells stay about as wide as the trees' spacing on a mostly empty map" {
  points = points_in(each(Shape.all))
  cells = Cells(points)
  expect 5.0 < cells.side() < 20.0
  for at in 0..points.size by 45 {
    for radius in [2.0, 30.0, 500.0, 1e9] { expect_circle(points, cells, points[at], radius) }
  }
}
