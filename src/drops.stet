// Splits the pairs whose tops dropped far. Such a pair is likely to be a tree that fell, and a
// smaller one that stood beneath it.
import ./fit { Fit, Surveys }
import ./geometry { Distance }
import ./legacy { Pair }
import ./survey { Height }

pub spec fn drops_at_most(surveys: Surveys, pair: Pair, meters: Distance) -> Bool {
  surveys.earlier.heights.get(pair.earlier) is some(before)
    and surveys.later.heights.get(pair.later) is some(after)
    and F64(before.units - after.units) / 100.0 <= meters
}

// `kept` is the whole fit, less the pairs that dropped more than any limit that's given.
pub spec fn is_kept_from(surveys: Surveys, kept: Fit, whole: Fit, max_drop: Distance?) -> Bool {
  limit = max_drop else return identical(kept, whole)
  identical(kept.alignment, whole.alignment)
    and kept.pairs == whole.pairs.filter(pair => drops_at_most(surveys, pair, limit))
}

pub fn without_far_drops(surveys: Surveys, fit: Fit, max_drop: Distance) -> Fit {
  claim is_kept_from(surveys, result, fit, max_drop)
  claim if fit.matches_no_tree_twice() { result.matches_no_tree_twice() }
  claim if fit.matches_only_close_trees(surveys) { result.matches_only_close_trees(surveys) }

  // Whatever the limit, a tree that grew or kept its height is never taken for a fall.
  claim every pair in fit.pairs {
    result.pairs.has(pair)
      or surveys.later.heights[pair.later] < surveys.earlier.heights[pair.earlier]
  }

  (earlier, later) = (surveys.earlier.heights, surveys.later.heights)
  pairs = fit.pairs.filter(pair => not is_far(earlier[pair.earlier], later[pair.later], max_drop))
  Fit { alignment: fit.alignment, pairs }
}

// Dividing gives the very float that the printed drop would be read as, so a drop of exactly
// `max_drop` equals it. Multiplying wouldn't, since 4.35 * 100 is under 435.
fn is_far(before: Height, after: Height, max_drop: Distance) -> Bool {
  F64(before.units - after.units) / 100.0 > max_drop
}
