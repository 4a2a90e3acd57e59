import sim
import vectors { vec2 }
import ./forest { Forest, Plan, Plot }
import ./geometry { distance_squared }

test "a swing has the hits that it says, and no turn in its range has more" (seed: Int) {
  plot = Plot { width: 70.0 }
  forest =
    Forest(seed, Plan { earlier: plot, later: plot, degrees: sim.one_of([0.0, 3.0, -4.0, 40.0]) })
  (trees, range) = (forest.later.positions, sim.one_of([0.5, 2.0, 6.0]))
  (start, pivot) = (Alignment(0.0, forest.truth.shift), sim.one_of([vec2(0.0, 0.0), trees[0]]))
  best = best_swing(trees, forest.earlier.stand.cells, range, start, pivot, slight_turn)
  expect best.hits == plain_hits(forest, range, best.alignment)
  expect best.alignment.radians().abs() <= slight_turn
  expect (best.alignment.apply(pivot) - start.apply(pivot)).length() < 1e-9
  for step in -50..=50 {
    turned = Alignment.taking(pivot, start.apply(pivot), slight_turn * F64(step) / 50.0)
    expect plain_hits(forest, range, turned) <= best.hits
  }
}

fn plain_hits(forest: Forest, range: F64, alignment: Alignment) -> Int {
  forest.later.positions.count(tree => {
    place = alignment.apply(tree)
    forest.earlier.positions.any(other => distance_squared(place, other) <= range * range)
  })
}

// Swings a tree that's 5 km east of the pivot, and returns how far north that moves it.
fn swung_north(others: [F64]) -> F64 {
  (tree, cells) = (vec2(5000.0, 0.0), Cells(others.map(north => vec2(5000.0, north))))
  best = best_swing([tree], cells, 2.0, Alignment.unmoved(), vec2(0.0, 0.0), slight_turn)
  best.alignment.apply(tree).y.round()
}

test "a swing goes no farther than it has to" {
  expect swung_north([-30.0, 20.0]) == 20.0
  expect swung_north([-30.0, 1.5]) == 0.0
  expect swung_north([]) == 0.0
}
