test "a spot is near an edge up to the margin, in a straight line, and not at it" {
  // The edge is 10 m long, and each spot is 5 m from its side or from one of its ends.
  (a, b) = (Spot { x: 0, y: 0 }, Spot { x: 8000, y: 6000 })
  edge = each(Edge { from: a, to: b }, Edge { from: b, to: a })
  (x, y) = each((1000, 7000), (7000, -1000), (-3000, 4000), (-5000, 0), (11_000, 10_000))
  expect not edge.is_near(Spot { x, y }, 5_000_000)
  expect edge.is_near(Spot { x, y }, 5_000_001)
}

test "with no margin, only a spot on the edge is near it" {
  edge = Edge { from: Spot { x: 0, y: 0 }, to: Spot { x: 8, y: 6 } }
  for x in -4..=12 {
    for y in -4..=12 {
      expect edge.is_near(Spot { x, y }, 0) == [(0, 0), (4, 3), (8, 6)].has((x, y))
    }
  }
}

test "distances are exact beside the longest edges" {
  far = 200_000_000_000
  edge = Edge { from: Spot { x: -4 * far, y: -3 * far }, to: Spot { x: 4 * far, y: 3 * far } }
  step = each(1, 400, far - 1)
  spot = Spot { x: -3 * step, y: 4 * step }
  expect not edge.is_near(spot, 5000 * step) and edge.is_near(spot, 5000 * step + 1)
}

test "an edge whose ends were rounded to one spot is that spot" {
  edge = Edge { from: Spot { x: 1, y: 1 }, to: Spot { x: 1, y: 1 } }
  expect edge.is_near(Spot { x: 4, y: 5 }, 5001) and not edge.is_near(Spot { x: 4, y: 5 }, 5000)
}

test "a margin is the decimal that was written, and not the float's error" {
  expect [0.001, 1.1, 2.0004, 1e9].filter_map(meters => micrometers(meters))
    == [1000, 1_100_000, 2_000_400, 1_000_000_000_000_000]
}
