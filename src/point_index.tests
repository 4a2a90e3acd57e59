import vectors { vec2 }

// With so few positions, ties are common.
type Crowded = Int where -5 <= it <= 5
type Small = Int where 1 <= it <= 8

fn point_at(spot: (Crowded, Crowded)) -> Point { vec2(F64(spot.0), F64(spot.1)) }

test "searches agree with looking at every point" (
  spots: List<(Crowded, Crowded)>,
  place: (Crowded, Crowded),
  n: Small,
) {
  points = spots.map(point_at)
  center = point_at(place)
  distances = points.map(point => (point - center).length())
  index = PointIndex(points)

  everything = List.filled_by(points.size, i => Size(i))
  expect index.in_circle(center, F64(n)).sorted() == everything.filter(i => distances[i] <= F64(n))

  nearest = index.nearest(center, n)
  expect nearest.map(i => distances[i]) == distances.sorted_by(distance => distance).first_items(n)
  expect Set.of(nearest).size == nearest.size
}
