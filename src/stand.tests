import vectors { vec2 }
import ./forest { any_forest }
import ./geometry { distance_squared }

test "a tree is tall if it tops its neighbors, even on low ground" {
  heights: List<Height> = [10, 11, 15, 12, 10, 40, 41, 45, 42, 40]
  stand = Stand(List.filled_by(10, at => vec2(F64(at) * 10.0, 0.0)), heights)
  expect stand.tall.map(tree => heights[tree]) == [15, 45]
}

test "the tall trees are those that the k-d tree finds" (seed: Int) {
  survey = any_forest(seed, 250).earlier
  index = PointIndex(survey.positions)
  expect survey.stand.tall == List.filled_by(survey.size(), tree => u32(tree)).filter(tree => {
    index.nearest(survey.positions[tree], 5).all(at => survey.heights[at] <= survey.heights[tree])
  })
}

test "no tree stands within another's clearance" (seed: Int) {
  stand = any_forest(seed, 120).earlier.stand
  for slot, tree in stand.cells.points {
    clearance = F64(stand.clearances[slot])
    expect stand.cells.points.count(other => distance_squared(tree, other) < clearance * clearance)
      <= 1
  }
}
