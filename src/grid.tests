import sim
import ./forest { Forest, Plan, Plot, any_forest, forest_of_size, trees_at }
import ./legacy { Grid, Legacy, old_search, open_scorer }
import ./survey { Survey, Tree }

fn expect_old_alignment(surveys: Surveys, grid: Grid) {
  halo = Halo(surveys.earlier.stand.cells, surveys.max_distance)
  var search = GridSearch(surveys, halo, Legacy.grid_directions(grid.max_turn), grid.max_shift)
  turns = search.turns_nearest(Alignment(0.01, vec2(0.0, 0.0)))
  search.try_turns(turns[..1])
  search.try_turns(turns[1..])
  expect search.alignment()
    == old_search(surveys.earlier.positions, surveys.later.positions, surveys.max_distance, grid)
}

test "the search finds the old module's alignment" (seed: Int) {
  forest = any_forest(seed, 90)
  surveys = Surveys { ..forest.surveys(), max_distance: sim.one_of([2.0, 2.0, 0.3, 1.0, 5.0]) }
  expect_old_alignment(surveys, Grid { max_shift: Sim.below(5), max_turn: Sim.below(2) })
}

// With so few positions, trials often tie, and trees are often exactly in range.
type Crowded = Int where -6 <= it <= 6
type Few = List<(Crowded, Crowded)> where it.size <= 6

test "ties go as they did in the old module" (a: Few, b: Few) {
  east = sim.one_of([0.0, 17.0])
  earlier = trees_at(a.map(((x, y)) => vec2(F64(x) + east, F64(y))))
  later = trees_at(b.map(((x, y)) => vec2(F64(x), F64(y))))
  surveys = Surveys { earlier, later, max_distance: sim.one_of([0.001, 1.0, 2.0, 13.0, 1e9]) }
  expect_old_alignment(surveys, Grid { max_shift: sim.one_of([0, 3, 17]), max_turn: 0 })
}

test "every turn is the old module's, to the last bit" {
  plot = Plot { width: 30.0 }
  forest = Forest(1, Plan {
    earlier: plot,
    later: plot,
    degrees: each(7.0, -48.0, 161.0),
    shift: vec2(0.0, 0.0),
  })

  centered = [forest.earlier, forest.later].map(survey => {
    center = geometry.center(survey.positions) else panic("it has trees")
    Survey.of(survey.trees().map(tree => Tree { ..tree, position: tree.position - center }))
  })

  surveys = Surveys { earlier: centered[0], later: centered[1], max_distance: 2.0 }
  expect_old_alignment(surveys, Grid { max_shift: 1, max_turn: 180 })
}

const default_grid = Grid { max_shift: 10, max_turn: 5 }

// The grid, the pairing and the closeup split their work at 256, 2,048 and 4,096 trees.
test "the default grid's alignment is the old module's, past each size at which work is split" {
  set_time_limit(120s)
  count = each(257, 2049, 4097, 8193)
  plan = Plan.about_center((106.0 * F64(count)).sqrt(), 1.25, vec2(2.5, -3.5))
  expect_old_alignment(forest_of_size(count, plan).surveys(), default_grid)
}

test "the old module's alignment is found at each corner of the default grid" {
  plan = Plan.about_center(150.0, each(-5.0, 5.0), vec2(each(-10.0, 10.0), each(-10.0, 10.0)))
  expect_old_alignment(Forest(1, plan).surveys(), default_grid)
}

test "the old module's alignment is found on each side of a seam between sheets" {
  max_shift = 20
  (east, north) = (window_columns - max_shift - each(0, 1), window_rows - max_shift - each(0, 1))
  plan = Plan.about_center(170.0, 0.5, vec2(F64(east), F64(north)))
  expect_old_alignment(Forest(1, plan).surveys(), Grid { max_shift, max_turn: 1 })
}

// Many trials are then within a few pairs of the best, so a ceiling that's a little low shows.
test "the default grid's alignment is the old module's for large, unrelated surveys" {
  set_time_limit(120s)
  (first, second) = (forest_of_size(4200), forest_of_size(4300))
  expect_old_alignment(Surveys { ..first.surveys(), later: second.later }, default_grid)
}

test "the default grid's alignment is the old module's for any plot" (seed: Int) {
  set_time_limit(120s)
  expect_old_alignment(any_forest(seed, 220).surveys(), default_grid)
}

// The tests above only notice a low ceiling on the winning trial.
test "each ceiling of a sheet counts the trees on the halo, and is at least the C scorer's pairs" {
  forest = forest_of_size(trees_at_once + each(-1, 0, 1, 16 * trees_at_once + 3))
  (surveys, turn) = (forest.surveys(), forest.truth)
  halo = Halo(forest.earlier.stand.cells, surveys.max_distance)
  shifts = Shifts { west: -10, south: -10, columns: window_columns, rows: window_rows }
  var scorer = open_scorer(forest.earlier.positions, forest.later.positions, surveys.max_distance)
  sheet = Sheet(surveys, halo, turn, 0, shifts)
  for at in 0..window_rows * window_columns {
    hope = sheet.hope(at / window_columns, at % window_columns)
    alignment = hope.trial.alignment(turn)
    expect hope.ceiling >= Legacy.pair_trees(edit scorer, alignment).size
    expect hope.ceiling
      == forest.later.positions.count(tree => halo.has(halo.corner(alignment.apply(tree))))
  }
}

// With the test above, this covers what the proof of the search takes for granted.
test "a trial's score counts the C scorer's pairs, and its lowered ceiling is no less" {
  forest = forest_of_size(each(300, 4200))
  (surveys, turn) = (forest.surveys(), forest.truth)
  var scorer = open_scorer(forest.earlier.positions, forest.later.positions, surveys.max_distance)
  (columns, rows) = each((closeup_side, 3), (3, closeup_side))
  hopes = List.filled_by(columns * rows, at => Hope {
    trial: Trial { turn: 0, north: at / columns + 2 - rows, east: at % columns + 2 - columns },
    ceiling: surveys.later.size(),
  })

  for hope in lower_ceilings(surveys, turn, hopes[0].trial, hopes, 0) {
    pairs = Legacy.pair_trees(edit scorer, hope.trial.alignment(turn)).size
    expect Score(surveys, turn, hope.trial).pairs == pairs and hope.ceiling >= pairs
  }
}
