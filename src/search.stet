// Finds the best fit from triangles, or else from pivots, and sets it against the old search's.
import parallel
import ./fit { Fit, Surveys }
import ./geometry { Alignment }
import ./grid { GridSearch, is_best_of_grid, turns_about_center }
import ./halo { Halo }
import ./legacy { Grid, Legacy, Scorer }
import ./luck { could_be_luck }
import ./pivots
import ./refine
import ./triangles { Triangles }

// The fit that each search found.
pub data Contest {
  grid: Fit,
  triangles: Fit?,
  pivots: Fit? = none,             // only if it improves on both of those
  ceilings_held: ProofOnly<Bool>,  // no ceiling of the grid search was under its trial's pairs
}

pub fn Contest.new(surveys: Surveys, grid: Grid) -> Contest {
  claim result.winner().matches_no_tree_twice()
  claim result.winner().matches_only_close_trees(surveys)

  // The summary names the pivots' fit whenever there is one.
  claim if result.pivots is some(fit) { identical(result.winner(), fit) }

  // The grid's fit has the best alignment of the whole grid that was asked for.
  claim any Legacy.grid_directions(max_turn) returned answer {
    max_turn == grid.max_turn
      and if result.ceilings_held {
        is_best_of_grid(
          result.grid.alignment,
          surveys,
          turns_about_center(surveys.later.positions, answer),
          grid.max_shift,
        )
      }
  }

  // The C scorer is made for these surveys, at their allowed distance.
  claim before Legacy.new_scorer(earlier_count, later_count, distance) {
    earlier_count == surveys.earlier.size()
      and later_count == surveys.later.size()
      and identical(distance, surveys.max_distance)
  }

  (earlier, later) = (surveys.earlier, surveys.later)
  directions = Legacy.grid_directions(grid.max_turn)
  var scorer = Legacy.new_scorer(u32(earlier.size()), u32(later.size()), surveys.max_distance)

  // The C code works in a process of its own, so each of its jobs runs beside other work.
  (_, (halo, triangles)) = parallel.both_complete(
    () => legacy.fill_scorer(edit scorer, earlier.positions, later.positions),
    () => parallel.both_complete(
      () => Halo(earlier.stand.cells, surveys.max_distance),
      () => Triangles(surveys),
    ),
  )

  // A few trees have look-alikes all over a large map, which mustn't outdo their own place.
  best = refine.best_alignment(surveys, triangles.propose(surveys, halo))
  refined = if best is some(found) and could_be_luck(surveys, found) { none } else { best }

  var search = GridSearch(surveys, halo, directions, grid.max_shift)
  compete(surveys, edit scorer, edit search, refined)
}

// Finishes the grid search, and has C score its alignment and the triangles'.
fn compete(
  surveys: Surveys,
  edit scorer: Scorer,
  edit search: GridSearch,
  refined: Alignment?,
) -> Contest {
  claim result.winner().matches_no_tree_twice()
  claim result.winner().matches_only_close_trees(surveys)
  claim if result.pivots is some(fit) { identical(result.winner(), fit) }
  claim search.follows(old search)
  claim if result.ceilings_held { search.has_best(result.grid.alignment) }

  // The grid's best turn is nearly always the one that's nearest to the triangles'.
  turns = search.turns_nearest(refined else Alignment.unmoved())
  (challenger, _) = parallel.both_complete(
    () => score_any(surveys, edit scorer, refined),
    () => search.try_turns(turns[..1]),
  )

  likely = search.alignment()
  (likely_fit, _) = parallel.both_complete(
    () => surveys.score(edit scorer, likely),
    () => search.try_turns(turns[1..]),
  )

  prove search.has_tried(turns)
  found = search.alignment()
  old_fit = if found.is_exactly(likely) { likely_fit } else { surveys.score(edit scorer, found) }
  Contest {
    pivots: pivots_fit(surveys, edit scorer, old_fit, challenger),
    grid: old_fit,
    triangles: challenger,
    ceilings_held: search.ceilings_held,
  }
}

// Returns none unless the triangles missed the alignment, and pivots improve on the grid's fit.
fn pivots_fit(surveys: Surveys, edit scorer: Scorer, coarse: Fit, by_triangles: Fit?) -> Fit? {
  claim if result is some(fit) {
    fit.matches_no_tree_twice() and fit.matches_only_close_trees(surveys)
  }

  // The grid may lead a true fit by a few pairs at the edge of the allowed distance.
  if by_triangles is some(rival) and 100 * rival.pairs.size > 99 * coarse.pairs.size { return none }

  found = surveys.score(edit scorer, try pivots.best_alignment(surveys, coarse))
  if found.pairs.size > coarse.pairs.size { return found }

  // If the grid has beaten the triangles, even by a single pair, it only gives way to more pairs.
  wins_tie = by_triangles is none and total_squared(surveys, found) < total_squared(surveys, coarse)
  if found.pairs.size == coarse.pairs.size and wins_tie { found } else { none }
}

fn total_squared(surveys: Surveys, fit: Fit) -> F64 {
  fit.pairs.sum(pair => surveys.gap_squared(fit.alignment, pair))
}

fn score_any(surveys: Surveys, edit scorer: Scorer, alignment: Alignment?) -> Fit? {
  claim if result is some(fit) {
    fit.matches_no_tree_twice() and fit.matches_only_close_trees(surveys)
  }

  surveys.score(edit scorer, try alignment)
}

// The fit that's set against the grid's.
fn Contest.challenger(self) -> read Fit? {
  if @pivots is some(found) { return found }
  try @triangles
}

pub fn Contest.keeps_grid(self) -> Bool {
  challenger = @challenger() else return true
  @grid.pairs.size > challenger.pairs.size
}

pub fn Contest.winner(self) -> Fit {
  // The old alignment is kept whenever it matches more trees, or has no rival, and only then.
  claim if (@pivots else @triangles) is some(rival) and rival.pairs.size >= @grid.pairs.size {
    identical(result, rival)
  } else {
    identical(result, @grid)
  }

  // Nobody gets fewer matches than the old module would have given them.
  claim result.pairs.size >= @grid.pairs.size

  if @challenger() is some(challenger) and not @keeps_grid() { challenger } else { @grid }
}
