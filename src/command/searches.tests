// Which search's fit is printed, and how far the grid looks.
import vectors { vec2 }
import server/scenarios
import /src/fit { Fit, scored }
import /src/forest { Forest, Plan }
import /src/legacy { Grid, old_search }
import ./inputs { Inputs }
import ./outcomes { expect_case, printed_pairs }

with scenarios

// The grid's fit, as the old module finds it by itself.
fn plain_grid_fit(forest: Forest, grid: Grid) -> Fit {
  scored(forest.surveys(), old_search(forest.earlier.positions, forest.later.positions, 2.0, grid))
}

// The grid wins on about one such plot in 15. With the last two seeds, it's by a single tree.
test "the old module's pairs are printed when it matches more trees of 50 hectares" {
  set_time_limit(120s)
  plan = Plan { ..Plan.about_center(707.0, 1.0, vec2(2.0, -3.0)), wander: 0.7 }
  (seed, lead) = each((8, 2), (9, 1), (23, 1))
  forest = Forest(seed, plan)
  pairs = plain_grid_fit(forest, Grid { max_shift: 10, max_turn: 5 }).pairs
  outcome = Inputs(forest.earlier, forest.later).run()
  counts = "triangles matched {pairs.size - lead}, and the grid {pairs.size}"
  expect outcome.exit_code == 0
  expect outcome.stderr.starts_with(
    "Kept the grid search's fit: {counts}.\nTurned the later survey 1.000 degrees"
  )

  expect outcome.stderr.contains("shifted it by (2.00, -3.00).\n{pairs.size} matched, ")
  expect printed_pairs(outcome)
    == pairs.map(pair => (copy forest.earlier.id(pair.earlier), copy forest.later.id(pair.later)))
}

test "the grid looks as far as its two options say" {
  forest = Forest(1, Plan.about_center(200.0, 3.0, vec2(6.0, 0.0)))
  grid = Grid { max_shift: each(3, 6), max_turn: each(1, 3) }
  options = "--grid-shift {grid.max_shift} --grid-turn {grid.max_turn}"
  outcome = Inputs(forest.earlier, forest.later).run(options)
  expect outcome.stderr.contains("and the grid {plain_grid_fit(forest, grid).pairs.size}.\n")
}

test "the default grid reaches 10 meters and 5 degrees, and no further" {
  (degrees, east) = each((5.0, 10.0), (6.0, 10.0), (5.0, 12.0))
  forest = Forest(1, Plan.about_center(200.0, degrees, vec2(east, 0.0)))
  pairs = plain_grid_fit(forest, Grid { max_shift: 10, max_turn: 5 }).pairs
  outcome = Inputs(forest.earlier, forest.later).run()
  expect outcome.stderr.contains("and the grid {pairs.size}.\n")
}

test "the summary names the pivots' fit, and still gives the old module's count" {
  expect Inputs.of_case("transect").run().stderr.lines().first()
    == "Used the pivots' fit: pivots matched 151, triangles found none, and the grid 86."
}

// Following the other eleven trees leaves one out of range.
test "the grid's fit is kept when it matches one tree more than the triangles'" {
  expect_case("one-stray", "Kept the grid search's fit: triangles matched 11, and the grid 12.")
}

test "the pivots' fit is used when it matches as many trees as the grid's, and more closely" {
  summary = "Used the pivots' fit: pivots matched 12, triangles found none, and the grid 12."
  expect_case("lined-trail", summary)
}

test "the summary gives no counts when the grid's fit has no rival" {
  expect_case("two-transects", "Kept the grid search's fit: triangles found none.\n")
}
