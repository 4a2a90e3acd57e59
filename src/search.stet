// Finds the best fit from triangles, and sets it against the old grid search's.
import ./fit { Fit, Surveys }
import ./grid as old_grid
import ./halo { Halo }
import ./legacy { Grid, Legacy }
import ./refine
import ./triangles

// The fit that each search found.
pub data Contest { grid: Fit, triangles: Fit? }

pub fn Contest.new(surveys: Surveys, grid: Grid) -> Contest {
  claim result.winner().matches_no_tree_twice()
  claim result.winner().matches_only_close_trees(surveys)

  halo = Halo(surveys.earlier.stand.cells, surveys.max_distance)
  directions = Legacy.grid_directions(grid.max_turn)
  old_alignment = old_grid.search(surveys, halo, directions, grid.max_shift)
  new_alignment = refine.best_alignment(surveys, triangles.propose(surveys, halo))
  Contest {
    grid: surveys.score(old_alignment),
    triangles: if new_alignment is some(found) { surveys.score(found) } else { none },
  }
}

pub fn Contest.keeps_grid(self) -> Bool {
  challenger = @triangles else return true
  @grid.pairs.size > challenger.pairs.size
}

pub fn Contest.winner(self) -> Fit {
  // The old alignment is kept whenever it matches more trees, or has no rival, and only then.
  claim if @triangles is some(rival) and rival.pairs.size >= @grid.pairs.size {
    identical(result, rival)
  } else {
    identical(result, @grid)
  }

  // Nobody gets fewer matches than the old module would have given them.
  claim result.pairs.size >= @grid.pairs.size

  if @triangles is some(challenger) and not @keeps_grid() { challenger } else { @grid }
}
