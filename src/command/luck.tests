// Surveys that fit only by luck are refused, and a table's matches are the same trees.
import server/scenarios
import /src/forest { Forest, Plan, Plot }
import ./inputs { Inputs, small_grid }
import ./outcomes { printed_pairs }

with scenarios

test "surveys of different forests are refused" {
  plan = Plan { earlier: Plot { width: each(60.0, 200.0) } }
  outcome = Inputs(Forest(1, plan).earlier, Forest(2, plan).later).run(small_grid)
  expect outcome.exit_code == 1 and outcome.stdout == ""
  expect outcome.stderr.contains("the surveys don't line up")
}

test "different forests are refused if they're dense, or if one survey is small" {
  plan = each(
    Plan { earlier: Plot { width: 100.0 }, later: Plot { width: 100.0 }, per_hectare: 800.0 },
    Plan { later: Plot { width: 30.0 } },
  )
  outcome = Inputs(Forest(1, plan).earlier, Forest(2, plan).later).run(small_grid)
  expect outcome.exit_code == 1 and outcome.stdout == ""
  expect outcome.stderr.contains("the surveys don't line up")
}

test "distant plots of different forests are refused" {
  outcome = Inputs.of_case("unrelated-plots").run()
  expect outcome.exit_code == 1 and outcome.stdout == "" and outcome.stderr.contains("line up")
}

test "a small plot isn't moved to a place that happens to look like it" {
  forest = Forest(3, Plan { earlier: Plot { width: 400.0 }, later: Plot { width: 25.0 } })
  outcome = Inputs(forest.earlier, forest.later).run()
  expect printed_pairs(outcome).all(((earlier, later)) => earlier == later)
}

// A tree has the same id in both surveys of a forest, so this knows a right pair from a wrong one.
test "a table's matches are the same trees, whatever the plots' sizes and density" {
  set_time_limit(120s)
  (earlier_width, later_width) = each((20.0, 20.0), (40.0, 40.0), (120.0, 20.0), (30.0, 120.0))
  plan = Plan {
    earlier: Plot { width: earlier_width },
    later: Plot { width: later_width },
    degrees: each(1.3, 40.0),
    per_hectare: each(100.0, 300.0, 800.0),
  }

  seed = each(0..3)
  (forest, other) = (Forest(seed, plan), Forest(seed + 100, plan))
  expect Inputs(forest.earlier, other.later).run(small_grid).exit_code == 1

  // A handful of trees may be too few to place.
  outcome = Inputs(forest.earlier, forest.later).run(small_grid)
  if outcome.exit_code == 1 and min(forest.earlier.size(), forest.later.size()) < 10 { return }
  expect outcome.exit_code == 0
  pairs = printed_pairs(outcome)
  expect 4 * pairs.count(((earlier, later)) => earlier == later) >= 3 * pairs.size
}

test "a survey whose x and y are swapped is refused" {
  outcome = Inputs.of_case("mirrored").run()
  expect outcome.exit_code == 1 and outcome.stdout == ""
  expect outcome.stderr.contains("don't line up")
}
