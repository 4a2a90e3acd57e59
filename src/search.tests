import vectors { vec2 }
import ./fit { scored }
import ./forest { Forest, Plan, Plot, any_forest, trees_at }
import ./geometry { Distance }
import ./legacy { Pair, old_search }
import ./survey { Meters, Survey, Tree }

const small_grid = Grid { max_shift: 2, max_turn: 1 }

fn expect_aligned(forest: Forest) {
  contest = Contest(forest.surveys(), small_grid)
  winner = contest.winner(forest.surveys())
  expect winner.search is not :grid
  expect_right(forest, winner.fit)
}

fn expect_right(forest: Forest, fit: Fit) {
  for pair in fit.pairs {
    expect forest.error_at(forest.later.positions[pair.later], fit.alignment) < 0.3
  }

  // Two treetops that are within a meter of each other may be swapped.
  ids = Set.of(forest.earlier.trees().map(tree => tree.id))
  survivors = forest.later.trees().count(tree => ids.has(tree.id))
  right = fit.pairs.count(pair => forest.earlier.id(pair.earlier) == forest.later.id(pair.later))
  expect 100 * right >= 95 * survivors
}

test "triangles align surveys that are beyond the grid's reach" {
  plan = Plan { degrees: each(0.2, -7.0, 135.0), shift: vec2(-43.0, 18.5) }
  expect_aligned(Forest(each(0..4), plan))
}

test "the fit stays accurate far from the triangle" {
  plot = Plot { width: 800.0 }
  expect_aligned(Forest(1, Plan { earlier: plot, later: plot }))
}

test "surveys that share only a corner aren't stacked on each other" {
  (earlier, later) = (Plot { width: 400.0 }, Plot { west: 280.0, south: 280.0, width: 400.0 })
  expect_aligned(Forest(each(0..3), Plan { earlier, later }))
}

test "a plantation isn't matched with itself some rows along" {
  plot = Plot { width: 610.0 }
  expect_aligned(Forest(1, Plan { earlier: plot, later: plot, is_planted: true }))
}

// In each of these, a patch of trees can be laid on many others.
test "triangles match the right trees where positions alone could fit in many places" {
  set_time_limit(120s)
  (is_planted, per_hectare, width) =
    each((true, 100.0, 200.0), (true, 400.0, 200.0), (true, 100.0, 450.0), (false, 1500.0, 80.0))
  later = each(Plot { width }, Plot { west: 0.3 * width, south: 0.2 * width, width: 0.5 * width })
  plan = Plan {
    earlier: Plot { width },
    later,
    degrees: each(1.3, 100.0),
    wander: 0.3,
    per_hectare,
    is_planted,
  }

  forest = Forest(1, plan)
  fit = Contest(forest.surveys(), small_grid).triangles else panic("the triangles found no fit")
  expect_right(forest, fit)
}

// A square of four trees, 40 m wide, with each moved this far to the east.
fn square(moves: [F64; 4]) -> List<Tree> {
  List.filled_by(4, at => {
    position = vec2(F64(at % 2) * 40.0 + moves[at], F64(at / 2) * 40.0)
    Tree { id: "{at}", position, height: Meters(30 + at) }
  })
}

// A contest, with the search that won it and that one's fit.
type Outcome { contest: Contest, search: Search, fit: Fit }

fn contest_between(earlier: [Tree], later: [Tree]) -> Outcome {
  (first, second) = (Survey.of(earlier), Survey.of(later))
  surveys = Surveys { earlier: first, later: second, max_distance: 2.0 }
  contest = Contest(surveys, small_grid)
  winner = contest.winner(surveys)
  Outcome { search: winner.search, fit: winner.fit, contest }
}

test "the old alignment is kept when it matches more trees" {
  // Following the three trees that moved together leaves the fourth out of range.
  Outcome { contest, search, fit } =
    contest_between(square([0.0; 4]), square([1.5, 1.5, 1.5, -1.5]))
  expect contest.triangles?.pairs.size == 3 and contest.grid.pairs.size == 4
  expect search is :grid and fit == contest.grid
}

test "the old alignment is kept when there are no triangles" {
  Outcome { contest, search, fit } = contest_between(square([0.0; 4]), square([1.0; 4])[..2])
  expect contest.triangles is none and search is :grid and fit.pairs.size == 2
}

// Trees in a line, each moved this far to the north. The earlier survey has a row on either side of
// them too, so they make none of its triangles.
fn contest_along_line(moves: [F64]) -> Outcome {
  line = List.filled_by(moves.size, at => vec2(F64(40 * at + at * at), 0.0))
  beside = line.flat_map(
    place => List.filled_by(6, at => place + vec2(F64(at / 2 * 5), F64(at % 2 * 15 - 7)))
  )
  moved = List.filled_by(moves.size, at => line[at] + vec2(0.0, moves[at]))
  contest_between(trees_at(line + beside).trees(), trees_at(moved).trees())
}

test "pivots win a tie with the grid only if they fit more closely" {
  (north, winning) = each((1.0, Search.grid), (1.4, :pivots))
  Outcome { contest, search, fit } = contest_along_line([north; 12])
  expect contest.triangles is none and contest.grid.pairs.size == 12
  expect search == winning and fit.pairs.size == 12
}

test "the old alignment is kept when it matches more trees than the pivots'" {
  var moves = [1.5; 12]
  moves[6] = -1.5
  Outcome { contest, search, fit } = contest_along_line(moves)
  expect contest.triangles is none and contest.grid.pairs.size == 12
  expect search is :grid and fit == contest.grid
}

test "triangles win a tie, and heights choose among their fits" {
  earlier = square([0.0; 4])
  turned = earlier.map(tree => Tree { ..tree, position: vec2(40.0, 40.0) - tree.position })
  Outcome { contest, search, fit } = contest_between(earlier, turned)
  expect contest.grid.pairs.size == 4 and search is :triangles
  expect fit.pairs.all(pair => pair.earlier == pair.later)
}

test "the old search's alignment of both whole surveys competes unchanged" (seed: Int) {
  forest = any_forest(seed, 80)
  expect Contest(forest.surveys(), small_grid).grid.alignment
    == old_search(forest.earlier.positions, forest.later.positions, 2.0, small_grid)
}

// A turn of 7 degrees is beyond the grid, so no trial stands out and a low ceiling shows.
test "the grid's fit is the old module's at any allowed distance" {
  forest = Forest(1, Plan { degrees: each(0.5, 7.0) })
  distance: Distance = each(0.5, 5.0, 13.0)
  surveys = Surveys { ..forest.surveys(), max_distance: distance }
  alignment = old_search(forest.earlier.positions, forest.later.positions, distance, small_grid)
  expect Contest(surveys, small_grid).grid == scored(surveys, alignment)
}

fn fit_of_size(pairs: Size) -> Fit {
  Fit { alignment: Alignment.unmoved(), pairs: List.filled(pairs, Pair { earlier: 0, later: 0 }) }
}

test "pivots are tried if the triangles have no fit, or the grid leads it by one pair in 100" {
  expect calls_for_pivots(fit_of_size(200), none)
  expect calls_for_pivots(fit_of_size(200), fit_of_size(198))
  expect not calls_for_pivots(fit_of_size(200), fit_of_size(each(199, 200, 201)))
  expect not calls_for_pivots(fit_of_size(201), fit_of_size(199))
}
