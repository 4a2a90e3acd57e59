// These tests call the real C code.
import math { pi }
import random
import vectors { vec2 }
import ./geometry { distance_squared }

const unmoved = Alignment(0.0, vec2(0.0, 0.0))

pub fn open_scorer(earlier: [Point], later: [Point], max_distance: Distance) -> Scorer {
  var scorer = Legacy.new_scorer(u32(earlier.size), u32(later.size), max_distance)
  fill_scorer(edit scorer, earlier, later)
  scorer
}

fn pairs_of(
  earlier: [Point],
  later: [Point],
  max_distance: Distance,
  alignment: Alignment,
) -> List<Pair> {
  var scorer = open_scorer(earlier, later, max_distance)
  Legacy.pair_trees(edit scorer, alignment)
}

pub fn old_search(
  earlier: [Point],
  later: [Point],
  max_distance: Distance,
  grid: Grid,
) -> Alignment {
  var scorer = open_scorer(earlier, later, max_distance)
  Legacy.search_grid(edit scorer, grid)
}

// Pairs trees that stand on one line, at most 2 m apart.
fn pairs_on_line(earlier: [F64], later: [F64]) -> List<(Int, Int)> {
  pairs = pairs_of(earlier.map(x => vec2(x, 0.0)), later.map(x => vec2(x, 0.0)), 2.0, unmoved)
  pairs.map(pair => (Int(pair.earlier), Int(pair.later)))
}

test "trees are paired up to the allowed distance, and no further" {
  expect pairs_on_line([0.0, 10.0, -10.0], [2.0, 12.001, -12.0]) == [(0, 0), (2, 2)]
}

test "a tree that loses its closest partner takes the next closest" {
  expect pairs_on_line([0.0, 2.5], [1.0, 0.1]) == [(0, 1), (1, 0)]
}

test "an empty survey has no pairs" {
  expect pairs_on_line([], [1.0]).is_empty() and pairs_on_line([1.0], []).is_empty()
}

test "the later survey is turned and then shifted" {
  alignment = Alignment(pi / 2.0, vec2(100.0, 0.0))
  expect pairs_of([vec2(100.0, 10.0)], [vec2(10.0, 0.0)], 0.001, alignment).size == 1
}

fn pair_plainly(earlier: [Point], later: [Point], max_distance: F64) -> List<Pair> {
  var in_range = List<Pair>(), pairs = List<Pair>()
  for i, a in earlier {
    for j, b in later {
      if (a - b).length() <= max_distance { in_range.push(Pair { earlier: u32(i), later: u32(j) }) }
    }
  }

  in_range.sort_by(pair => distance_squared(earlier[pair.earlier], later[pair.later]))
  for pair in in_range {
    if pairs.all(made => made.earlier != pair.earlier and made.later != pair.later) {
      pairs.push(pair)
    }
  }

  pairs.sorted_by(pair => pair.earlier)
}

// With so few positions, ties and rivals are common.
type Crowded = Int where -4 <= it <= 4

fn points(spots: [(Crowded, Crowded)]) -> List<Point> {
  spots.map(((x, y)) => vec2(F64(x), F64(y)))
}

test "the scorer agrees with sorting every possible pair" (
  a: List<(Crowded, Crowded)>,
  b: List<(Crowded, Crowded)>,
) {
  for max_distance in [0.5, 2.0, 5.0] {
    expect pairs_of(points(a), points(b), max_distance, unmoved)
      == pair_plainly(points(a), points(b), max_distance)
  }
}

test "the scorer agrees with sorting every possible pair of several batches of trees" {
  var rng = random.new(1)
  origin = vec2(each(0.0, -1e9), each(0.0, 1e9))
  trees = List.filled_by(1200, _ => origin + vec2(F64(rng.below(90)), F64(rng.below(90))))
  expect pairs_of(trees[..600], trees[600..], 2.0, unmoved)
    == pair_plainly(trees[..600], trees[600..], 2.0)
}

test "the grid search finds an alignment at the very edge of its grid" {
  later = [vec2(-90.0, 0.0), vec2(30.0, 70.0), vec2(60.0, -70.0)]
  sign = each(-1.0, 1.0)
  truth = Alignment((2.0 * sign).to_radians(), vec2(3.0 * sign, -3.0 * sign))
  earlier = later.map(point => truth.apply(point))
  found = old_search(earlier, later, 2.0, Grid { max_shift: 3, max_turn: 2 })
  expect later.all(point => distance_squared(found.apply(point), truth.apply(point)) < 1e-12)
}

test "the grid search moves nothing if it can pair nothing" {
  grid = Grid { max_shift: 3, max_turn: 2 }
  expect old_search([vec2(0.0, 0.0)], [vec2(50.0, 0.0)], 2.0, grid) == unmoved
  expect old_search([], [], 2.0, grid) == unmoved
}
