// Refines the triangles' proposals, and chooses the best.
import parallel
import vectors { vec2 }
import ./cells { Bounds }
import ./fit { Surveys }
import ./geometry { Alignment, Point }
import ./pairing { Pairing }
import ./patches { first_patch_size, outward, rank }
import ./probes { Proposal }
import ./settled { Settled }

// Heights settle a tie, as between the ways that a square plantation fits itself.
pub fn best_alignment(surveys: Surveys, proposals: [Proposal]) -> Alignment? {
  // Most proposals lead to nearly the same alignment, so they share the work of pairing by it.
  settled = Settled(surveys, rough_alignment(surveys, try proposals.first()))
  results = parallel.map(proposals, proposal => refine(surveys, settled, proposal))
  results.min_by(refined => (-refined.pairs, refined.height_mismatch))?.alignment
}

// One triangle gives the turn to about a degree, so distant trees would be paired with strangers.
// This refits to a patch around the anchor, and doubles the patch until it's the whole survey.
fn refine(surveys: Surveys, settled: Settled, proposal: Proposal) -> Refined {
  (later, anchor) = (surveys.later.stand.cells, proposal.anchor)
  order = outward(later, anchor)
  var patch = Patch { surveys, settled, fixed: Pairing(surveys) }, pairing = Pairing(surveys)
  var alignment = proposal.alignment, size = first_patch_size
  while size < order.size {
    // No tree of the patch is farther out than the next one.
    bounds =
      Bounds.around(anchor, (later.points[order[size]] - anchor).length()).within(later.bounds)
    patch.grow_to(order[..size])
    for slot in patch.start_pairing(edit pairing, alignment, bounds) {
      _ = pairing.add(surveys, alignment, slot, other => rank(later, anchor, other))
    }

    alignment = refit(pairing, surveys) else alignment
    size *= 2
  }

  patch.grow_to(order)
  patch.pair_as_whole_survey(edit pairing, alignment)
  alignment = refit(pairing, surveys) else alignment
  patch.pair_as_whole_survey(edit pairing, alignment)
  Refined(alignment, pairing, surveys)
}

// A growing set of later slots, split into those with a settled pair and those that could go
// either way.
type Patch {
  surveys: Surveys,
  settled: read Settled,
  slots: [u32] = [],
  fixed: Pairing,
  open: List<u32> = [],
}

fn Patch.grow_to(edit self, slots: [u32]) {
  from slots

  for slot in slots[@slots.size..] {
    match @settled.outcome(slot) {
      :paired(tree) => @fixed.set(tree, slot)
      :open => @open.push(slot)
      :alone => {}
    }
  }

  @slots = slots
}

// Starts with the settled pairs, if they hold, and returns the slots that have yet to be added.
fn Patch.start_pairing(self, edit pairing: Pairing, alignment: Alignment, bounds: Bounds) -> [u32] {
  from self

  if not @settled.holds_for(alignment, bounds) {
    pairing.clear()
    return @slots
  }

  pairing.copy_from(@fixed)
  @open
}

fn Patch.pair_as_whole_survey(self, edit pairing: Pairing, alignment: Alignment) {
  for slot in @start_pairing(edit pairing, alignment, @surveys.later.stand.cells.bounds) {
    _ = pairing.add_tree(@surveys, alignment, slot)
  }
}

const rough_patch_sample = 128
const rough_survey_sample = 1024

// Refines on a sample of each patch, which is good to a few centimeters. Only speed depends on it.
fn rough_alignment(surveys: Surveys, proposal: Proposal) -> Alignment {
  order = outward(surveys.later.stand.cells, proposal.anchor)
  var pairing = Pairing(surveys), alignment = proposal.alignment, size = first_patch_size
  loop {
    is_whole = size >= order.size
    patch = order.first_items(size)
    step = max(patch.size / (if is_whole { rough_survey_sample } else { rough_patch_sample }), 1)
    pairing.clear()
    for at in 0..patch.size / step { _ = pairing.add_tree(surveys, alignment, patch[at * step]) }
    alignment = refit(pairing, surveys) else alignment
    if is_whole { return alignment }
    size *= 2
  }
}

// Adds up the pairs just as `Alignment.between` would, without listing them.
simd fn refit(pairing: Pairing, surveys: Surveys) -> Alignment? {
  (from, to) = (surveys.later.stand.cells.points[..], surveys.earlier.positions[..])
  var from_sum = vec2(0.0, 0.0), to_sum = vec2(0.0, 0.0), count = 0
  pairing.each_pair((tree, slot) => {
    from_sum += from[slot]
    to_sum += to[tree]
    count += 1
  })

  if count == 0 { return none }
  (from_center, to_center) = (from_sum.scale(1.0 / F64(count)), to_sum.scale(1.0 / F64(count)))
  var along = 0.0, across = 0.0
  pairing.each_pair((tree, slot) => {
    (a, b) = (from[slot] - from_center, to[tree] - to_center)
    along += a.dot(b)
    across += a.cross(b)
  })

  Alignment.taking(from_center, to_center, across.atan2(along))
}

type Refined { alignment: Alignment, pairs: Int, height_mismatch: F64 }

simd fn Refined.new(alignment: Alignment, pairing: Pairing, surveys: Surveys) -> Refined {
  (earlier, later) = (surveys.earlier.heights[..], surveys.later.heights[..])
  indexes = surveys.later.stand.cells.indexes[..]
  var pairs = 0, height_mismatch = 0.0
  pairing.each_pair((tree, slot) => {
    pairs += 1
    height_mismatch += F64(later[indexes[slot]] - earlier[tree]).abs()
  })

  Refined { alignment, pairs, height_mismatch }
}
