// Runs the three searches for an alignment, and decides whose fit wins.
import parallel
import ./fit { Fit, Surveys }
import ./geometry { Alignment }
import ./grid { GridSearch, is_best_of_grid, turns_about_center }
import ./halo { Halo }
import ./legacy { Grid, Legacy, Scorer }
import ./luck { could_be_luck }
import ./pivots
import ./refine
import ./triangles { Triangles }

pub type Search = grid | triangles | pivots

// The fit that each search found. The grid is the old module's search, and always has one.
pub data Contest {
  grid: Fit,
  triangles: Fit?,
  pivots: Fit?,                    // they're only tried if the triangles missed the alignment
  ceilings_held: ProofOnly<Bool>,  // no ceiling of the grid search was under its trial's pairs
}

pub data Winner { search: Search, fit: read Fit }

// This is the whole rule for which fit is used.
pub fn Contest.winner(self, surveys: Surveys) -> Winner {
  // The summary names the search whose fit it is.
  claim match result.search {
    :grid => identical(result.fit, @grid)
    :triangles => @triangles is some(fit) and identical(result.fit, fit)
    :pivots => @pivots is some(fit) and identical(result.fit, fit)
  }

  // Nobody gets fewer matches than the old module would have given them, so its alignment is kept
  // whenever it matches more trees.
  claim result.fit.pairs.size >= @grid.pairs.size

  // The grid doesn't win if the triangles match as many trees, or the pivots if they match more.
  claim if @triangles is some(fit) and fit.pairs.size >= @grid.pairs.size {
    result.search is not :grid
  }

  claim if @pivots is some(fit) and fit.pairs.size > @grid.pairs.size { result.search is :pivots }

  if @pivots is some(fit) {
    lead = fit.pairs.size - @grid.pairs.size

    // If the grid has beaten the triangles, even by a single pair, it only gives way to more pairs.
    if lead > 0 or (lead == 0 and @triangles is none and is_closer(surveys, fit, @grid)) {
      return Winner { search: :pivots, fit }
    }
  }

  if @triangles is some(fit) and fit.pairs.size >= @grid.pairs.size {
    return Winner { search: :triangles, fit }
  }

  Winner { search: :grid, fit: @grid }
}

fn is_closer(surveys: Surveys, fit: Fit, other: Fit) -> Bool {
  total_squared(surveys, fit) < total_squared(surveys, other)
}

fn total_squared(surveys: Surveys, fit: Fit) -> F64 {
  fit.pairs.sum(pair => surveys.gap_squared(fit.alignment, pair))
}

// The grid may lead a true fit by a few pairs at the edge of the allowed distance. A lead of this
// many pairs in 100 means that the triangles missed the alignment.
const telling_lead_percent = 1

fn calls_for_pivots(grid_fit: Fit, triangles_fit: Fit?) -> Bool {
  lead = grid_fit.pairs.size - (triangles_fit?.pairs.size else return true)
  100 * lead >= telling_lead_percent * grid_fit.pairs.size
}

// Runs the triangles and the grid, and then the pivots if those two call for them.
pub fn Contest.new(surveys: Surveys, grid: Grid) -> Contest {
  // Whichever fit wins, it matches no tree twice or beyond the allowed distance.
  claim is_sound(surveys, result.grid)
  claim if result.triangles is some(fit) { is_sound(surveys, fit) }
  claim if result.pivots is some(fit) { is_sound(surveys, fit) }

  // The grid's fit has the best alignment of the whole grid that was asked for.
  claim any Legacy.grid_directions(max_turn) returned answer {
    max_turn == grid.max_turn
      and if result.ceilings_held {
        is_best_of_grid(
          result.grid.alignment,
          surveys,
          turns_about_center(surveys.later.positions, answer),
          grid.max_shift,
        )
      }
  }

  // The C scorer is made for these surveys, at their allowed distance.
  claim before Legacy.new_scorer(earlier_count, later_count, distance) {
    earlier_count == surveys.earlier.size()
      and later_count == surveys.later.size()
      and identical(distance, surveys.max_distance)
  }

  (earlier, later) = (surveys.earlier, surveys.later)
  directions = Legacy.grid_directions(grid.max_turn)
  var scorer = Legacy.new_scorer(u32(earlier.size()), u32(later.size()), surveys.max_distance)

  // The C code works in a process of its own, so each of its jobs runs beside other work.
  (_, (halo, triangles)) = parallel.both_complete(
    () => legacy.fill_scorer(edit scorer, earlier.positions, later.positions),
    () => parallel.both_complete(
      () => Halo(earlier.stand.cells, surveys.max_distance),
      () => Triangles(surveys),
    ),
  )

  // A few trees have look-alikes all over a large map, which mustn't outdo their own place.
  best = refine.best_alignment(surveys, triangles.propose(surveys, halo))
  refined = if best is some(found) and could_be_luck(surveys, found) { none } else { best }

  var search = GridSearch(surveys, halo, directions, grid.max_shift)
  (grid_fit, triangles_fit) = score_grid_and_triangles(surveys, edit scorer, edit search, refined)
  pivots_fit = if calls_for_pivots(grid_fit, triangles_fit) {
    score_any(surveys, edit scorer, pivots.best_alignment(surveys, grid_fit))
  } else {
    none
  }

  Contest {
    grid: grid_fit,
    triangles: triangles_fit,
    pivots: pivots_fit,
    ceilings_held: search.ceilings_held,
  }
}

spec fn is_sound(surveys: Surveys, fit: Fit) -> Bool {
  fit.matches_no_tree_twice() and fit.matches_only_close_trees(surveys)
}

// Finishes the grid search while C scores the triangles' alignment, and has C score the grid's too.
fn score_grid_and_triangles(
  surveys: Surveys,
  edit scorer: Scorer,
  edit search: GridSearch,
  refined: Alignment?,
) -> (Fit, Fit?) {
  claim is_sound(surveys, result.0)
  claim if result.1 is some(fit) { is_sound(surveys, fit) }
  claim search.follows(old search)
  claim if search.ceilings_held { search.has_best(result.0.alignment) }

  // The grid's best turn is nearly always the one that's nearest to the triangles'.
  turns = search.turns_nearest(refined else Alignment.unmoved())
  (triangles_fit, _) = parallel.both_complete(
    () => score_any(surveys, edit scorer, refined),
    () => search.try_turns(turns[..1]),
  )

  likely = search.alignment()
  (likely_fit, _) = parallel.both_complete(
    () => surveys.score(edit scorer, likely),
    () => search.try_turns(turns[1..]),
  )

  prove search.has_tried(turns)
  found = search.alignment()
  grid_fit = if found.is_exactly(likely) { likely_fit } else { surveys.score(edit scorer, found) }
  (grid_fit, triangles_fit)
}

fn score_any(surveys: Surveys, edit scorer: Scorer, alignment: Alignment?) -> Fit? {
  claim if result is some(fit) { is_sound(surveys, fit) }

  surveys.score(edit scorer, try alignment)
}
