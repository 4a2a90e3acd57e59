// With so few positions, trees often stand in line with the spot, or on it.
type Crowded = Int where -2 <= it <= 2

fn surround_origin(places: [(Crowded, Crowded)]) -> Bool {
  trees = places.map(((x, y)) => Spot { x, y })
  is_surrounded(Spot { x: 0, y: 0 }, trees)
}

test "trees in a cross surround its center, and trees in a line surround nothing" {
  expect surround_origin([(1, 0), (-1, 0), (0, 1), (0, -1)])
  expect not surround_origin([(1, 1), (-1, -1), (2, 2), (0, 0)])
}

test "a spot is surrounded if there's a tree past it in every direction" (
  places: List<(Crowded, Crowded)>,
) {
  var is_inside = true, is_outside = false
  for east in -4..=4 {
    for north in -4..=4 {
      if east == 0 and north == 0 { continue }
      if places.all(((x, y)) => x * east + y * north <= 0) { is_inside = false }
      if places.all(((x, y)) => x * east + y * north < 0) { is_outside = true }
    }
  }

  if is_inside { expect surround_origin(places) }
  if is_outside { expect not surround_origin(places) }
}

test "the trees' order only matters to a spot that may be on their edge" (
  places: List<(Crowded, Crowded)>,
) {
  var trees = places.first_items(6).map(((x, y)) => Spot { x, y })
  origin = Spot { x: 0, y: 0 }
  if may_be_on_edge(origin, trees) { return }

  answer = is_surrounded(origin, trees)
  for _ in 0..trees.size {
    trees.rotate_left(1)
    expect is_surrounded(origin, trees) == answer
      and is_surrounded(origin, trees.reversed()) == answer
  }
}
