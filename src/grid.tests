import sim
import ./forest { Forest, Plan, Plot, any_forest }
import ./legacy { Grid, Legacy, old_search }
import ./survey { Survey, Tree }

fn expect_old_alignment(surveys: Surveys, grid: Grid) {
  halo = Halo(surveys.earlier.stand.cells, surveys.max_distance)
  var search = GridSearch(surveys, halo, Legacy.grid_directions(grid.max_turn), grid.max_shift)
  turns = search.turns_nearest(Alignment(0.01, vec2(0.0, 0.0)))
  search.try_turns(turns[..1])
  search.try_turns(turns[1..])
  expect search.alignment()
    == old_search(surveys.earlier.positions, surveys.later.positions, surveys.max_distance, grid)
}

test "the search finds the old module's alignment" (seed: Int) {
  forest = any_forest(seed, 90)
  surveys = Surveys { ..forest.surveys(), max_distance: sim.one_of([2.0, 2.0, 0.3, 1.0, 5.0]) }
  expect_old_alignment(surveys, Grid { max_shift: Sim.below(5), max_turn: Sim.below(2) })
}

// With so few positions, trials often tie, and trees are often exactly in range.
type Crowded = Int where -6 <= it <= 6
type Few = List<(Crowded, Crowded)> where it.size <= 6

fn survey_at(spots: Few, east: F64) -> Survey {
  Survey.of(spots.map(((x, y)) => Tree {
    id: "",
    position: vec2(F64(x) + east, F64(y)),
    height: 30,
  }))
}

test "ties go as they did in the old module" (a: Few, b: Few) {
  (earlier, later) = (survey_at(a, sim.one_of([0.0, 17.0])), survey_at(b, 0.0))
  surveys = Surveys { earlier, later, max_distance: sim.one_of([0.001, 1.0, 2.0, 13.0, 1e9]) }
  expect_old_alignment(surveys, Grid { max_shift: sim.one_of([0, 3, 17]), max_turn: 0 })
}

test "every turn is the old module's, to the last bit" {
  plot = Plot { width: 30.0 }
  forest = Forest(1, Plan {
    earlier: plot,
    later: plot,
    degrees: each(7.0, -48.0, 161.0),
    shift: vec2(0.0, 0.0),
  })

  centered = [forest.earlier, forest.later].map(survey => {
    center = geometry.center(survey.positions) else panic("it has trees")
    Survey.of(survey.trees().map(tree => Tree { ..tree, position: tree.position - center }))
  })

  surveys = Surveys { earlier: centered[0], later: centered[1], max_distance: 2.0 }
  expect_old_alignment(surveys, Grid { max_shift: 1, max_turn: 180 })
}
