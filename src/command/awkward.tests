// Distant plots, strips, transects, the tallest trees and maps without heights all line up.
import server/scenarios
import /src/forest { Forest, Plan, Plot }
import /src/layouts
import ./inputs { Inputs }
import ./outcomes { expect_case, printed_pairs }

with scenarios

test "plots that are kilometers apart are all lined up" {
  (name, totals) = each(
    ("two-plots", "49 matched, 1 fallen, 0 appeared, 0 outside"),
    ("three-plots", "74 matched, 1 fallen, 0 appeared, 0 outside"),
  )
  expect_case(name, totals)
}

test "surveys line up though they have no tall triangles in common" {
  (name, totals) = each(
    ("strip", "49 matched, 1 fallen, 0 appeared, 220 outside"),
    ("transect", "151 matched, 1 fallen, 0 appeared, 260 outside"),
    ("tallest", "39 matched, 1 fallen, 2 appeared, 258 outside"),
    ("unmeasured", "151 matched, 1 fallen, 0 appeared, 0 outside"),
  )
  expect_case(name, totals)
}

// Stacking them pairs more trees by luck than the strip holds.
test "neighboring plots are compared in the narrow strip that they share" {
  plan = Plan { later: Plot { west: 185.0 }, degrees: 0.3, per_hectare: 300.0 }
  forest = Forest(each(0..3), plan)
  outcome = Inputs(forest.earlier, forest.later).run()
  expect outcome.exit_code == 0
  pairs = printed_pairs(outcome)
  expect pairs.size > 60
    and 10 * pairs.count(((earlier, later)) => earlier == later) > 9 * pairs.size
}

// Every tree that both surveys have is matched with itself, so none that stands is called fallen,
// and no fall is hidden by a match. Only a grid that matches still more trees may change that.
fn expect_true_pairs(forest: Forest) {
  ids = Set.of(forest.later.trees().map(tree => tree.id))
  shared = forest.earlier.trees().filter(tree => ids.has(tree.id))
  outcome = Inputs(forest.earlier, forest.later).run()
  expect outcome.exit_code == 0
  pairs = printed_pairs(outcome)
  expect pairs.size >= shared.size
  if outcome.stderr.starts_with("Kept the grid") and pairs.size > shared.size { return }
  expect pairs == shared.map(tree => (tree.id, tree.id))
}

test "one slight movement matches every shared tree of distant plots" (seed: Int) {
  set_time_limit(120s)
  expect_true_pairs(layouts.any_plots().surveyed(seed))
}

test "one slight movement matches every shared tree, whatever part of a flight is mapped" (
  seed: Int,
) {
  set_time_limit(120s)
  expect_true_pairs(layouts.any_partial_view().surveyed(seed))
}
