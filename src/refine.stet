// Refines the proposals of the triangles or the pivots, and chooses the best.
import parallel
import ./fit { Surveys }
import ./gaps { Doubt, slides_rows }
import ./geometry { Alignment }
import ./growth { Growth }
import ./pairing { Pairing }
import ./patches { first_patch_size, outward }
import ./proposal { Proposal }
import ./refit { Refined, min_patch_pairs, refit }
import ./settled { Settled }

pub fn best_alignment(surveys: Surveys, proposals: [Proposal]) -> Alignment? {
  best_alignment_where(surveys, proposals, _ => true)
}

// Heights settle a tie, as between the ways that a square plantation fits itself.
pub fn best_alignment_where(
  surveys: Surveys,
  proposals: [Proposal],
  passes: fn(Alignment) -> Bool,
) -> Alignment? {
  // Most proposals lead to nearly the same alignment, so they share the work of pairing by it.
  settled = Settled(surveys, rough_alignment(surveys, try proposals.first()))
  results = parallel.map(proposals, proposal => refine(surveys, settled, proposal))
  passing = results.filter(refined => passes(refined.alignment))
  converge(surveys, try passing.min_by(refined => (-refined.pairs, refined.height_mismatch)))
}

// Grows a proposal, swinging it about its anchor wherever it has to cross a gap.
fn refine(surveys: Surveys, settled: Settled, proposal: Proposal) -> Refined {
  var growth = Growth(surveys, settled, proposal)
  var doubt = Doubt(surveys, growth), has_swung = false
  loop {
    if doubt.swing(surveys, growth) is some(alignment) {
      (growth.alignment, has_swung) = (alignment, true)
    }

    if growth.is_whole() { break }
    growth.refit_to_patch()
    doubt.reassess(surveys, growth)
    growth.double()
  }

  grown = growth.finish()
  if not has_swung { return grown }

  // Swings are kept only if they do better than refits alone.
  unswung = Growth(surveys, settled, proposal).finish()
  is_better =
    grown.pairs > unswung.pairs and not slides_rows(surveys, unswung.alignment, grown.alignment)
  if is_better { grown } else { unswung }
}

const max_refits = 10

// Refits to the whole survey until that barely moves it, or would lose a pair.
fn converge(surveys: Surveys, start: Refined) -> Alignment {
  var best = start
  for _ in 0..max_refits {
    if best.last_move <= surveys.max_distance / 100.0 { break }
    closer = refit(Pairing.of_all(surveys, best.alignment), surveys) else break
    next = Refined(best.alignment, closer, Pairing.of_all(surveys, closer), surveys)
    if next.pairs < best.pairs { break }
    best = next
  }

  best.alignment
}

const rough_patch_sample = 128
const rough_survey_sample = 1024

// Refines on a sample of each patch, which is good to a few centimeters. Only speed depends on it.
fn rough_alignment(surveys: Surveys, proposal: Proposal) -> Alignment {
  order = outward(surveys.later.stand.cells, proposal.anchor)
  var pairing = Pairing(surveys), alignment = proposal.alignment, size = first_patch_size
  loop {
    is_whole = size >= order.size
    patch = order.first_items(size)
    step = max(patch.size / (if is_whole { rough_survey_sample } else { rough_patch_sample }), 1)
    pairing.clear()
    for at in 0..patch.size / step { _ = pairing.add_tree(surveys, alignment, patch[at * step]) }
    alignment = refit(pairing, surveys, min_patch_pairs) else alignment
    if is_whole { return alignment }
    size *= 2
  }
}
