// A square of 200 m with a tree every 10 m, wherever it was mapped.
fn plot(is_mapped: fn(Int, Int) -> Bool) -> Coverage {
  var trees = List<Point>()
  for x in 0..=200 by 10 {
    for y in 0..=200 by 10 {
      if is_mapped(x, y) { trees.push(vec2(F64(x), F64(y))) }
    }
  }

  Coverage(trees, 30.0)
}

test "a place is covered up to the margin from the edge" {
  coverage = plot((_, _) => true)
  expect coverage.covers(vec2(100.0, 100.0), 2.0) and coverage.covers(vec2(2.1, 95.0), 2.0)
  expect not coverage.covers(vec2(each(1.9, 0.0, -0.1, 198.1, 500.0), 95.0), 2.0)
}

test "the missing quarter of an L isn't covered" {
  coverage = plot((x, y) => x <= 100 or y <= 100)
  expect coverage.covers(vec2(95.0, 150.0), 2.0)
  expect not coverage.covers(vec2(101.0, 150.0), 2.0)
  expect not coverage.covers(vec2(125.0, 125.0), 2.0)
}

test "a treefall gap is covered, and a wide hole isn't" {
  center = vec2(100.0, 100.0)
  expect plot((x, y) => not (80 < x < 120 and 80 < y < 120)).covers(center, 2.0)
  expect not plot((x, y) => not (60 < x < 140 and 60 < y < 140)).covers(center, 2.0)
}

test "an empty survey covers nothing" {
  expect not plot((_, _) => false).covers(vec2(0.0, 0.0), 2.0)
}
