// Tells from their heights whether a fit pairs trees with strangers. Positions can't always tell,
// since planted rows fit just as well a row off.
import ./fit { Fit, Surveys }

const min_pairs = 30

// Trees differ less in their growth than in their heights, but the change from one stranger to
// another varies with the heights of both.
pub fn heights_disagree(surveys: Surveys, fit: Fit) -> Bool {
  // A fit isn't refused for growth that all of its trees share, or for an offset between surveys.
  claim every change: Int {
    if all_changed_by(surveys, fit, change) { not result }
  }

  if fit.pairs.size < min_pairs { return false }

  earlier = fit.pairs.map(pair => surveys.earlier.heights[pair.earlier].units)
  later = fit.pairs.map(pair => surveys.later.heights[pair.later].units)
  of_changes = spread(List.filled_by(fit.pairs.size, at => later[at] - earlier[at]))
  of_changes > spread(earlier) and of_changes > spread(later)
}

spec fn all_changed_by(surveys: Surveys, fit: Fit, centimeters: Int) -> Bool {
  every pair in fit.pairs {
    surveys.earlier.heights.get(pair.earlier) is some(before)
      and surveys.later.heights.get(pair.later) is some(after)
      and after.units - before.units == centimeters
  }
}

// Returns the range of the numbers, without the lowest quarter and the highest.
fn spread(take numbers: List<Int>) -> Int {
  require numbers.size > 0

  numbers.sort_by_int(number => number)
  dropped = numbers.size / 4
  numbers[numbers.size - 1 - dropped] - numbers[dropped]
}

// The mean distance from the mean, so growth that all the trees share doesn't count.
pub fn scatter(changes: [Int]) -> Int {
  mean = changes.sum() / changes.size
  changes.sum(change => (change - mean).abs()) / changes.size
}
