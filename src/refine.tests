import sim
import vectors { vec2 }
import ./fit { Fit, scored }
import ./forest { Forest, Plan, Plot, any_forest, snapped }
import ./gaps { is_in_doubt, turn_doubt }
import ./geometry { distance_squared }
import ./layouts
import ./survey { Meters, Survey, Tree }
import ./swing { best_swing }
import ./triangles { proposals_of }

// The plain version has the C scorer pair every patch.
fn plain_refit(surveys: Surveys, alignment: Alignment, min_pairs: Int) -> Alignment {
  pairs = scored(surveys, alignment).pairs
  if pairs.size < min_pairs { return alignment }
  from = pairs.map(pair => surveys.later.positions[pair.later])
  to = pairs.map(pair => surveys.earlier.positions[pair.earlier])
  Alignment.between(from, to) else alignment
}

fn plain_grow(surveys: Surveys, proposal: Proposal, may_swing: Bool) -> Refined {
  (earlier, later, anchor) =
    (surveys.earlier.stand.cells, surveys.later.stand.cells, proposal.anchor)
  trees = surveys.later.trees().sorted_by(tree => distance_squared(tree.position, anchor))
  places = trees.map(tree => tree.position)
  var alignment = proposal.alignment, size = 16
  extent =
    min(later.bounds.farthest_from(anchor), earlier.bounds.farthest_from(alignment.apply(anchor)))
  var doubt = turn_doubt(surveys, alignment, anchor, places.first_items(size))
  loop {
    radius = places.get(size).map(next => min((next - anchor).length(), extent)) else extent
    if may_swing and is_in_doubt(surveys, doubt, radius) {
      asked = places.first_items(2 * size)
      alignment =
        best_swing(asked, earlier, surveys.max_distance, alignment, anchor, doubt).alignment
    }

    if size >= trees.size { return plain_refitted(surveys, alignment) }
    patch = Survey.of(trees[..size])
    alignment = plain_refit(Surveys { ..surveys, later: patch }, alignment, min_pairs: 8)
    if is_in_doubt(surveys, doubt, extent) {
      doubt = turn_doubt(surveys, alignment, anchor, places[..size])
    }

    size *= 2
  }
}

fn plain_refitted(surveys: Surveys, previous: Alignment) -> Refined {
  fit = scored(surveys, plain_refit(surveys, previous, min_pairs: 1))
  Refined {
    alignment: fit.alignment,
    pairs: fit.pairs.size,
    height_mismatch: height_mismatch(surveys, fit),
    last_move: surveys.later.stand.cells.bounds.max_gap(previous, fit.alignment),
  }
}

fn plain_best_alignment(surveys: Surveys, proposals: [Proposal]) -> Alignment? {
  results = proposals.map(proposal => {
    (unswung, swung) = (plain_grow(surveys, proposal, false), plain_grow(surveys, proposal, true))
    slides = slides_rows(surveys, unswung.alignment, swung.alignment)
    if swung.pairs <= unswung.pairs or slides { unswung } else { swung }
  })

  var best = try results.min_by(refined => (-refined.pairs, refined.height_mismatch))
  for _ in 0..10 {
    next = plain_refitted(surveys, best.alignment)
    if best.last_move > surveys.max_distance / 100.0 and next.pairs >= best.pairs { best = next }
  }

  best.alignment
}

fn height_mismatch(surveys: Surveys, fit: Fit) -> F64 {
  fit.pairs.sum(
    pair => F64(surveys.later.heights[pair.later] - surveys.earlier.heights[pair.earlier]).abs()
  )
}

fn expect_plain_alignment(surveys: Surveys) {
  proposals = proposals_of(surveys)
  expect best_alignment(surveys, proposals) == plain_best_alignment(surveys, proposals)
}

test "the best alignment is the plain version's, to the last bit" (seed: Int) {
  forest = any_forest(seed, sim.one_of([50, 50, 140]))
  expect_plain_alignment(Surveys { ..forest.surveys(), max_distance: sim.one_of([1.0, 2.0, 3.0]) })
}

test "settled pairs don't change the best alignment of a large forest" {
  plot = Plot { width: 500.0 }
  forest = Forest(2, Plan { earlier: plot, later: plot })
  step = each(0.01, 1.0)
  (earlier, later) = (snapped(forest.earlier, step), snapped(forest.later, step))
  expect_plain_alignment(Surveys { earlier, later, max_distance: 2.0 })
}

test "the best alignment of distant plots is the plain version's" (seed: Int) {
  forest = layouts.any_plots().surveyed(seed)
  expect_plain_alignment(forest.surveys())
}

// A proposal that's right at one of the later trees, but is turned this much too far.
fn misturned(forest: Forest, tree: Size, degrees: F64) -> Proposal {
  anchor = forest.later.positions[tree]
  radians = forest.truth.radians() + degrees.to_radians()
  alignment = Alignment.taking(anchor, forest.truth.apply(anchor), radians)
  Proposal { alignment, anchor, support: 0 }
}

test "one proposal that's a degree off is enough to line up distant plots" (seed: Int) {
  forest = layouts.any_plots().surveyed(seed)
  proposal = misturned(forest, 0, sim.one_of([-1.0, 1.0]))
  found = best_alignment(forest.surveys(), [proposal]) else panic("there's a proposal")
  expect forest.later.positions.all(tree => forest.error_at(tree, found) < 0.5)
}

// Two plots of 10 rows, 3 km apart. The far one starts at this row.
fn planted_plots(first_row: Int) -> Survey {
  Survey.of(List.filled_by(200, at => {
    (plot, column) = (at / 100, at % 10)
    row = at / 10 % 10 + plot * first_row
    position = vec2(F64(3000 * plot + 6 * column), F64(6 * row))
    Tree { id: "{at}", position, height: Meters(20 + (row * row + 3 * column) % 11) }
  }))
}

test "a distant plot's rows aren't slid along, though that would pair more trees" {
  forest = Forest { earlier: planted_plots(0), later: planted_plots(1), truth: Alignment.unmoved() }
  found =
    best_alignment(forest.surveys(), [misturned(forest, 44, 1.0)]) else panic("there's a proposal")
  expect forest.later.positions.all(tree => forest.error_at(tree, found) < 0.01)
}
