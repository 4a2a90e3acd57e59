// Refines the triangles' proposals, and chooses the best.
import parallel
import vectors { vec2 }
import ./cells { Bounds }
import ./fit { Surveys }
import ./geometry { Alignment, Point, distance_squared }
import ./pairing { Pairing, nobody }
import ./patches { first_patch_size, outward, rank }
import ./probes { Proposal }

// Enough for an alignment that's good to a few centimeters.
const rough_trees = 1024

// Heights settle a tie, as between the ways that a square plantation fits itself.
pub fn best_alignment(surveys: Surveys, proposals: [Proposal]) -> Alignment? {
  // Most proposals lead to nearly the same alignment, so they share the work of pairing by it.
  settled = Settled(surveys, rough_alignment(surveys, try proposals.first()))
  results = parallel.map(proposals, proposal => {
    var pairing = Pairing(surveys)
    alignment = refine(edit pairing, surveys, settled, proposal, surveys.later.size())
    pair_whole_survey(edit pairing, surveys, settled, alignment, 1)
    Refined(alignment, pairing, surveys)
  })

  results.min_by(refined => (-refined.pairs, refined.height_mismatch))?.alignment
}

fn rough_alignment(surveys: Surveys, proposal: Proposal) -> Alignment {
  var pairing = Pairing(surveys)
  refine(edit pairing, surveys, Settled.nothing(), proposal, rough_trees)
}

// The pairs that every alignment near this one makes, in any patch that has their later tree.
type Settled {
  alignment: Alignment,
  leeway: F64,
  partners: List<u32>,  // for each later slot, the earlier tree's index, or `nobody`
}

fn Settled.nothing() -> Settled {
  Settled { alignment: Alignment.unmoved(), leeway: -1.0, partners: [] }
}

// This is more than the rounding of any position.
const slack = 0.000_1
const trees_per_job = 4096

// Two trees are each other's closest if they're less than half as far apart as either is from the
// rest of its survey.
fn Settled.new(surveys: Surveys, alignment: Alignment) -> Settled {
  (earlier, later) = (surveys.earlier.stand, surveys.later.stand)
  leeway = surveys.max_distance / 20.0
  var partners = List.filled(surveys.later.size(), nobody)
  partners.parallel_chunks(trees_per_job, (start, edit part) => {
    for offset, edit partner in part {
      at = alignment.apply(later.cells.points[start + offset])
      range = min(surveys.max_distance, 0.5 * F64(later.clearances[start + offset]))
      earlier.cells.each_near(Bounds.around(at, range), near => {
        limit = min(range, 0.5 * F64(earlier.clearances[near])) - leeway - slack
        is_settled = distance_squared(earlier.cells.points[near], at) < limit * limit.abs()
        partner = min(partner, earlier.cells.indexes[near] | (u32(is_settled) -% 1))
      })
    }
  })

  Settled { alignment, leeway, partners }
}

// Says whether the pairs hold for `alignment`, inside `bounds`. Two alignments differ most at a
// corner.
fn Settled.holds_for(self, alignment: Alignment, bounds: Bounds) -> Bool {
  (low, high) = (bounds.low, bounds.high)
  [low, high, vec2(low.x, high.y), vec2(high.x, low.y)].all(corner => {
    (alignment.apply(corner) - @alignment.apply(corner)).length() <= @leeway
  })
}

// One triangle gives the turn to about a degree, so distant trees would be paired with strangers.
// This refits to a patch around the anchor, and doubles the patch until it's the whole survey. It
// only samples a patch that has more than `max_trees`.
fn refine(
  edit pairing: Pairing,
  surveys: Surveys,
  settled: Settled,
  proposal: Proposal,
  max_trees: Size,
) -> Alignment {
  (later, anchor) = (surveys.later.stand.cells, proposal.anchor)
  order = outward(later, anchor)
  var alignment = proposal.alignment, size = first_patch_size
  while size < order.size {
    // No tree of the patch is farther out than the next one.
    around = Bounds.around(anchor, (later.points[order[size]] - anchor).length())
    bounds = Bounds {
      low: around.low.max(later.bounds.low),
      high: around.high.min(later.bounds.high),
    }

    step = size.ceil_div(max_trees)
    sample = Sample { count: size / step, step, bounds }
    pair(
      edit pairing,
      surveys,
      settled,
      alignment,
      sample,
      at => order[at],
      slot => rank(later, anchor, slot),
    )
    alignment = refit(pairing, surveys) else alignment
    size *= 2
  }

  pair_whole_survey(edit pairing, surveys, settled, alignment, order.size.ceil_div(max_trees))
  refit(pairing, surveys) else alignment
}

// Every `step`th of some trees, which are all inside `bounds`.
type Sample { count: Size, step: Size, bounds: Bounds }

fn pair_whole_survey(
  edit pairing: Pairing,
  surveys: Surveys,
  settled: Settled,
  alignment: Alignment,
  step: Size,
) {
  later = surveys.later.stand.cells
  sample = Sample { count: later.points.size / step, step, bounds: later.bounds }
  pair(
    edit pairing,
    surveys,
    settled,
    alignment,
    sample,
    at => u32(at),
    slot => later.indexes[slot],
  )
}

inline fn pair<K: Ordered>(
  edit pairing: Pairing,
  surveys: Surveys,
  settled: Settled,
  alignment: Alignment,
  sample: Sample,
  slot_at: fn(Size) -> u32,
  rank_of: fn(Size) -> K,
) {
  pairing.clear()
  var unsettled = List<u32>()
  if settled.holds_for(alignment, sample.bounds) {
    for at in 0..sample.count {
      slot = slot_at(at * sample.step)
      tree = settled.partners[slot]
      if tree == nobody { unsettled.push(slot) } else { pairing.set(tree, slot) }
    }
  } else {
    unsettled = List.filled_by(sample.count, at => slot_at(at * sample.step))
  }

  for slot in unsettled { _ = pairing.add(surveys, alignment, slot, rank_of) }
}

// Adds up the pairs just as `Alignment.between` would, without listing them.
simd fn refit(pairing: Pairing, surveys: Surveys) -> Alignment? {
  (from, to) = (surveys.later.stand.cells.points[..], surveys.earlier.positions[..])
  var from_sum = vec2(0.0, 0.0), to_sum = vec2(0.0, 0.0), count = 0
  pairing.each_pair((tree, slot) => {
    from_sum += from[slot]
    to_sum += to[tree]
    count += 1
  })

  if count == 0 { return none }
  (from_center, to_center) = (from_sum.scale(1.0 / F64(count)), to_sum.scale(1.0 / F64(count)))
  var along = 0.0, across = 0.0
  pairing.each_pair((tree, slot) => {
    (a, b) = (from[slot] - from_center, to[tree] - to_center)
    along += a.dot(b)
    across += a.cross(b)
  })

  Alignment.taking(from_center, to_center, across.atan2(along))
}

type Refined { alignment: Alignment, pairs: Int, height_mismatch: F64 }

simd fn Refined.new(alignment: Alignment, pairing: Pairing, surveys: Surveys) -> Refined {
  (earlier, later) = (surveys.earlier.heights[..], surveys.later.heights[..])
  indexes = surveys.later.stand.cells.indexes[..]
  var pairs = 0, height_mismatch = 0.0
  pairing.each_pair((tree, slot) => {
    pairs += 1
    height_mismatch += F64(later[indexes[slot]] - earlier[tree]).abs()
  })

  Refined { alignment, pairs, height_mismatch }
}
