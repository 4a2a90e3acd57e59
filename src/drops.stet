// Splits the pairs whose tops dropped far. Such a pair is likely to be a tree that fell, and a
// smaller one that stood beneath it.
import ./fit { Fit, Surveys }
import ./geometry { Distance }
import ./survey { Height }

pub fn without_far_drops(surveys: Surveys, fit: Fit, max_drop: Distance) -> Fit {
  (earlier, later) = (surveys.earlier.heights, surveys.later.heights)
  pairs = fit.pairs.filter(pair => not is_far(earlier[pair.earlier], later[pair.later], max_drop))
  Fit { alignment: fit.alignment, pairs }
}

// Dividing gives the very float that the printed drop would be read as, so a drop of exactly
// `max_drop` equals it. Multiplying wouldn't, since 4.35 * 100 is under 435.
fn is_far(before: Height, after: Height, max_drop: Distance) -> Bool {
  F64(before.units - after.units) / 100.0 > max_drop
}
