import sim
import ./fit { Fit, scored }
import ./forest { Forest, Plan, Plot, any_forest, snapped }
import ./geometry { distance_squared }
import ./survey { Survey }
import ./triangles { proposals_of }

// The plain version has the C scorer pair every patch.
fn plain_refit(surveys: Surveys, alignment: Alignment) -> Alignment {
  pairs = scored(surveys, alignment).pairs
  from = pairs.map(pair => surveys.later.positions[pair.later])
  to = pairs.map(pair => surveys.earlier.positions[pair.earlier])
  Alignment.between(from, to) else alignment
}

fn plain_refine(surveys: Surveys, proposal: Proposal) -> Alignment {
  trees = surveys.later.trees().sorted_by(tree => distance_squared(tree.position, proposal.anchor))
  var alignment = proposal.alignment, size = 16
  while size < trees.size {
    patch = Survey.of(trees[..size])
    alignment = plain_refit(Surveys { ..surveys, later: patch }, alignment)
    size *= 2
  }

  plain_refit(surveys, alignment)
}

fn height_mismatch(surveys: Surveys, fit: Fit) -> F64 {
  fit.pairs.sum(
    pair => F64(surveys.later.heights[pair.later] - surveys.earlier.heights[pair.earlier]).abs()
  )
}

fn expect_plain_alignment(surveys: Surveys) {
  proposals = proposals_of(surveys)
  fits = proposals.map(proposal => scored(surveys, plain_refine(surveys, proposal)))
  expect best_alignment(surveys, proposals)
    == fits.min_by(fit => (-fit.pairs.size, height_mismatch(surveys, fit)))?.alignment
}

test "the best alignment is the plain version's, to the last bit" (seed: Int) {
  forest = any_forest(seed, sim.one_of([50, 50, 140]))
  expect_plain_alignment(Surveys { ..forest.surveys(), max_distance: sim.one_of([1.0, 2.0, 3.0]) })
}

test "settled pairs don't change the best alignment of a large forest" {
  plot = Plot { width: 500.0 }
  forest = Forest(2, Plan { earlier: plot, later: plot })
  step = each(0.01, 1.0)
  (earlier, later) = (snapped(forest.earlier, step), snapped(forest.later, step))
  expect_plain_alignment(Surveys { earlier, later, max_distance: 2.0 })
}
