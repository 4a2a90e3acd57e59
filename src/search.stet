// Finds the best fit from triangles, and sets it against the old grid search's.
import ./fit { Fit, Surveys }
import ./geometry { Alignment, distance_squared }
import ./grid as old_grid
import ./halo { Halo }
import ./legacy { Grid, Legacy }
import ./probes { Proposal }
import ./survey { Survey }
import ./triangles

// The fit that each search found.
pub data Contest { grid: Fit, triangles: Fit? }

pub fn Contest.new(surveys: Surveys, grid: Grid) -> Contest {
  claim result.winner().matches_no_tree_twice()
  claim result.winner().matches_only_close_trees(surveys)

  halo = Halo(surveys.earlier.stand.cells, surveys.max_distance)
  directions = Legacy.grid_directions(grid.max_turn)
  old_alignment = old_grid.search(surveys, halo, directions, grid.max_shift)
  Contest { grid: surveys.score(old_alignment), triangles: best_from_triangles(surveys, halo) }
}

pub fn Contest.keeps_grid(self) -> Bool {
  challenger = @triangles else return true
  @grid.pairs.size > challenger.pairs.size
}

pub fn Contest.winner(self) -> Fit {
  // The old alignment is kept whenever it matches more trees, or has no rival, and only then.
  claim if @triangles is some(rival) and rival.pairs.size >= @grid.pairs.size {
    identical(result, rival)
  } else {
    identical(result, @grid)
  }

  // Nobody gets fewer matches than the old module would have given them.
  claim result.pairs.size >= @grid.pairs.size

  if @triangles is some(challenger) and not @keeps_grid() { challenger } else { @grid }
}

// Heights settle a tie, as between the ways that a square plantation fits itself.
fn best_from_triangles(surveys: Surveys, halo: Halo) -> Fit? {
  fits = triangles.propose(surveys, halo).map(proposal => surveys.score(refine(surveys, proposal)))
  fits.min_by(fit => (-fit.pairs.size, height_mismatch(surveys, fit)))
}

fn height_mismatch(surveys: Surveys, fit: Fit) -> F64 {
  fit.pairs.sum(
    pair => F64(surveys.later.heights[pair.later] - surveys.earlier.heights[pair.earlier]).abs()
  )
}

const first_patch_size = 16

// One triangle gives the turn to about a degree, so distant trees would be paired with strangers.
// This refits to a patch around the anchor, and doubles the patch until it's the whole survey.
fn refine(surveys: Surveys, proposal: Proposal) -> Alignment {
  outward =
    surveys.later.trees().sorted_by(tree => distance_squared(tree.position, proposal.anchor))
  var alignment = proposal.alignment, patch_size = first_patch_size
  while patch_size < outward.size {
    patch = Survey.of(outward[..patch_size])
    alignment = refit(Surveys { ..surveys, later: patch }, alignment)
    patch_size *= 2
  }

  refit(surveys, alignment)
}

fn refit(surveys: Surveys, alignment: Alignment) -> Alignment {
  pairs = surveys.score(alignment).pairs
  from = pairs.map(pair => surveys.later.positions[pair.later])
  to = pairs.map(pair => surveys.earlier.positions[pair.earlier])
  Alignment.between(from, to) else alignment
}
