// Refines the proposals of the triangles or the pivots, and chooses the best.
import parallel
import vectors { vec2 }
import ./cells { Bounds }
import ./fit { Surveys }
import ./gaps { is_in_doubt, slides_rows, turn_doubt }
import ./geometry { Alignment, Point }
import ./pairing { Pairing }
import ./patches { first_patch_size, outward, rank }
import ./proposal { Proposal }
import ./settled { Settled }
import ./swing { best_swing }

pub fn best_alignment(surveys: Surveys, proposals: [Proposal]) -> Alignment? {
  best_alignment_where(surveys, proposals, _ => true)
}

// Heights settle a tie, as between the ways that a square plantation fits itself.
pub fn best_alignment_where(
  surveys: Surveys,
  proposals: [Proposal],
  passes: fn(Alignment) -> Bool,
) -> Alignment? {
  // Most proposals lead to nearly the same alignment, so they share the work of pairing by it.
  settled = Settled(surveys, rough_alignment(surveys, try proposals.first()))
  results = parallel.map(proposals, proposal => refine(surveys, settled, proposal))
  passing = results.filter(refined => passes(refined.alignment))
  converge(surveys, try passing.min_by(refined => (-refined.pairs, refined.height_mismatch)))
}

// Swings are kept only if they do better than refits alone.
fn refine(surveys: Surveys, settled: Settled, proposal: Proposal) -> Refined {
  (swung, has_swung) = grow(surveys, settled, proposal, may_swing: true)
  if not has_swung { return swung }

  (unswung, _) = grow(surveys, settled, proposal, may_swing: false)
  is_better =
    swung.pairs > unswung.pairs and not slides_rows(surveys, unswung.alignment, swung.alignment)
  if is_better { swung } else { unswung }
}

// One triangle gives the turn to about a degree, so distant trees would be paired with strangers.
// This refits to a patch around the anchor, and doubles the patch until it's the whole survey. It
// also returns whether it swung the patch about the anchor, to cross a gap.
fn grow(
  surveys: Surveys,
  settled: Settled,
  proposal: Proposal,
  may_swing: Bool,
) -> (Refined, Bool) {
  (earlier, later) = (surveys.earlier.stand.cells, surveys.later.stand.cells)
  anchor = proposal.anchor
  order = outward(later, anchor)
  var patch = Patch { surveys, settled, fixed: Pairing(surveys) }, pairing = Pairing(surveys)
  var alignment = proposal.alignment, size = first_patch_size, has_swung = false

  // No shared tree is farther than this from the anchor.
  extent =
    min(later.bounds.farthest_from(anchor), earlier.bounds.farthest_from(alignment.apply(anchor)))
  nearest = order.first_items(size).map(slot => later.points[slot])
  var doubt = if may_swing { turn_doubt(surveys, alignment, anchor, nearest) } else { 0.0 }

  loop {
    // No tree of the patch is farther out than the next one.
    radius = if size < order.size { (later.points[order[size]] - anchor).length() } else { extent }
    if is_in_doubt(surveys, doubt, min(radius, extent)) {
      // Only a few of the patch's trees may be beyond the gap, so the next patch's are asked too.
      trees = order.first_items(2 * size).map(slot => later.points[slot])
      swung = best_swing(trees, earlier, surveys.max_distance, alignment, anchor, doubt).alignment
      has_swung |= not swung.is_exactly(alignment)
      alignment = swung
    }

    patch.grow_to(order.first_items(size))
    if size >= order.size { break }

    bounds = Bounds.around(anchor, radius).within(later.bounds)
    for slot in patch.start_pairing(edit pairing, alignment, bounds) {
      _ = pairing.add(surveys, alignment, slot, other => rank(later, anchor, other))
    }

    alignment = refit(pairing, surveys, min_patch_pairs) else alignment
    if is_in_doubt(surveys, doubt, extent) {
      doubt = turn_doubt(surveys, alignment, anchor, order[..size].map(slot => later.points[slot]))
    }

    size *= 2
  }

  patch.pair_as_whole_survey(edit pairing, alignment)
  closer = refit(pairing, surveys) else alignment
  patch.pair_as_whole_survey(edit pairing, closer)
  (Refined(alignment, closer, pairing, surveys), has_swung)
}

// Fewer pairs than this would give a worse turn than a proposal's.
const min_patch_pairs = 8

const max_refits = 10

// Refits to the whole survey until that barely moves it, or would lose a pair.
fn converge(surveys: Surveys, start: Refined) -> Alignment {
  var best = start
  for _ in 0..max_refits {
    if best.last_move <= surveys.max_distance / 100.0 { break }
    closer = refit(Pairing.of_all(surveys, best.alignment), surveys) else break
    next = Refined(best.alignment, closer, Pairing.of_all(surveys, closer), surveys)
    if next.pairs < best.pairs { break }
    best = next
  }

  best.alignment
}

// A growing set of later slots, split into those with a settled pair and those that could go
// either way.
type Patch {
  surveys: Surveys,
  settled: read Settled,
  slots: [u32] = [],
  fixed: Pairing,
  open: List<u32> = [],
}

fn Patch.grow_to(edit self, slots: [u32]) {
  from slots

  for slot in slots[@slots.size..] {
    match @settled.outcome(slot) {
      :paired(tree) => @fixed.set(tree, slot)
      :open => @open.push(slot)
      :alone => {}
    }
  }

  @slots = slots
}

// Starts with the settled pairs, if they hold, and returns the slots that have yet to be added.
fn Patch.start_pairing(self, edit pairing: Pairing, alignment: Alignment, bounds: Bounds) -> [u32] {
  from self

  if not @settled.holds_for(alignment, bounds) {
    pairing.clear()
    return @slots
  }

  pairing.copy_from(@fixed)
  @open
}

fn Patch.pair_as_whole_survey(self, edit pairing: Pairing, alignment: Alignment) {
  for slot in @start_pairing(edit pairing, alignment, @surveys.later.stand.cells.bounds) {
    _ = pairing.add_tree(@surveys, alignment, slot)
  }
}

const rough_patch_sample = 128
const rough_survey_sample = 1024

// Refines on a sample of each patch, which is good to a few centimeters. Only speed depends on it.
fn rough_alignment(surveys: Surveys, proposal: Proposal) -> Alignment {
  order = outward(surveys.later.stand.cells, proposal.anchor)
  var pairing = Pairing(surveys), alignment = proposal.alignment, size = first_patch_size
  loop {
    is_whole = size >= order.size
    patch = order.first_items(size)
    step = max(patch.size / (if is_whole { rough_survey_sample } else { rough_patch_sample }), 1)
    pairing.clear()
    for at in 0..patch.size / step { _ = pairing.add_tree(surveys, alignment, patch[at * step]) }
    alignment = refit(pairing, surveys, min_patch_pairs) else alignment
    if is_whole { return alignment }
    size *= 2
  }
}

// Adds up the pairs just as `Alignment.between` would, without listing them.
simd fn refit(pairing: Pairing, surveys: Surveys, min_pairs: Int = 1) -> Alignment? {
  (from, to) = (surveys.later.stand.cells.points[..], surveys.earlier.positions[..])
  var from_sum = vec2(0.0, 0.0), to_sum = vec2(0.0, 0.0), count = 0
  pairing.each_pair((tree, slot) => {
    from_sum += from[slot]
    to_sum += to[tree]
    count += 1
  })

  if count < min_pairs { return none }
  (from_center, to_center) = (from_sum.scale(1.0 / F64(count)), to_sum.scale(1.0 / F64(count)))
  var along = 0.0, across = 0.0
  pairing.each_pair((tree, slot) => {
    (a, b) = (from[slot] - from_center, to[tree] - to_center)
    along += a.dot(b)
    across += a.cross(b)
  })

  Alignment.taking(from_center, to_center, across.atan2(along))
}

type Refined {
  alignment: Alignment,
  pairs: Int,
  height_mismatch: F64,
  last_move: F64,  // the latest refit moved no tree farther than this
}

simd fn Refined.new(
  previous: Alignment,
  alignment: Alignment,
  pairing: Pairing,
  surveys: Surveys,
) -> Refined {
  (earlier, later) = (surveys.earlier.heights[..], surveys.later.heights[..])
  indexes = surveys.later.stand.cells.indexes[..]
  var pairs = 0, height_mismatch = 0.0
  pairing.each_pair((tree, slot) => {
    pairs += 1
    height_mismatch += F64(later[indexes[slot]] - earlier[tree]).abs()
  })

  last_move = surveys.later.stand.cells.bounds.max_gap(previous, alignment)
  Refined { alignment, pairs, height_mismatch, last_move }
}
