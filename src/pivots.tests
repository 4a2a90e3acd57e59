import sim
import vectors { vec2 }
import ./fit { scored }
import ./forest { Forest, Plan, Plot }
import ./layouts

fn expect_found_without_grid(forest: Forest) {
  useless = scored(forest.surveys(), Alignment(1.0, vec2(0.0, 0.0)))
  found = best_alignment(forest.surveys(), useless) else panic("the pivots found no fit")
  expect forest.later.positions.all(tree => forest.error_at(tree, found) < 0.3)
}

test "pivots find a shift that's beyond the grid" (seed: Int) {
  set_time_limit(120s)
  expect_found_without_grid(layouts.any_partial_view().surveyed(seed, max_shift: 20.0))
}

test "pivots find a strip that's narrower than the shift across it" {
  forest = layouts.shared_strip(each(2398..=2401), 10).surveyed(15, max_shift: 20.0)
  expect_found_without_grid(forest)
}

test "pivots find nothing in different forests" (seed: u32) {
  set_time_limit(120s)
  layout = if Sim.below(2) == 0 { layouts.any_plots() } else { layouts.any_partial_view() }
  (one, other) = (layout.surveyed(seed), layout.surveyed(Int(seed) + 1))
  surveys = Surveys { earlier: one.earlier, later: other.later, max_distance: 2.0 }
  expect best_alignment(surveys, scored(surveys, Alignment.unmoved())) is none
}

test "rows that the grid lined up aren't slid along, though that would pair more trees" {
  plan = Plan { later: Plot { west: 32.0 }, per_hectare: 40.0, is_planted: true }
  forest = Forest(each(0..3), plan)
  by_grid = Alignment { ..forest.truth, shift: forest.truth.shift + vec2(0.5, 0.5) }
  found = best_alignment(forest.surveys(), scored(forest.surveys(), by_grid))
    else panic("the pivots found no fit")
  expect forest.later.positions.all(tree => forest.error_at(tree, found) < 0.3)
}
