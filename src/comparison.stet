// What became of each tree, given a fit.
import ./coverage { Coverage }
import ./fit { Fit, Surveys }
import ./geometry { Distance, Point }
import ./surround { Spot, is_among }

// A tree is missing if the other survey covers its place but has no match for it. So a missing
// earlier tree seems to have fallen, and a missing later one to have appeared.
pub type Fate = matched | missing | outside

// One survey's trees, in its own order, with their positions on the earlier survey's map.
pub data Side {
  positions: List<Point>,
  fates: List<Fate>,
  covered: Int,  // how many stand in the shared area, matched or not
}

pub data Comparison { fit: Fit, earlier: Side, later: Side }

// Every tree that's called missing stands inside a triangle of the other survey's trees.
pub spec fn Side.is_missing_only_inside(self, other: [Spot]) -> Bool {
  @fates.size == @positions.size and every tree in 0..@fates.size {
    if @fates[tree] is :missing { is_among(Spot(@positions[tree]), other) }
  }
}

pub fn Comparison.new(surveys: Surveys, fit: Fit, reach: Distance) -> Comparison {
  claim identical(result.fit, fit)
  claim identical(result.earlier.positions, surveys.earlier.positions)
  claim identical(
    result.later.positions,
    surveys.later.positions.map(tree => fit.alignment.apply(tree)),
  )

  // A tree outside the shared area has neither fallen nor appeared.
  claim result.earlier.is_missing_only_inside(result.later.positions.map(tree => Spot(tree)))
  claim result.later.is_missing_only_inside(result.earlier.positions.map(tree => Spot(tree)))

  // A tree is called matched exactly when it's in a pair.
  claim every tree, fate in result.earlier.fates {
    (fate is :matched) == fit.pairs.any(pair => pair.earlier == tree)
  }

  claim every tree, fate in result.later.fates {
    (fate is :matched) == fit.pairs.any(pair => pair.later == tree)
  }

  earlier = surveys.earlier.positions
  later = surveys.later.positions.map(tree => fit.alignment.apply(tree))
  margin = surveys.max_distance
  Comparison {
    fit,
    earlier: judge(earlier, fit.pairs.map(pair => pair.earlier), Coverage(later, reach), margin),
    later: judge(later, fit.pairs.map(pair => pair.later), Coverage(earlier, reach), margin),
  }
}

fn judge(trees: [Point], paired: [Size], other: Coverage, margin: Distance) -> Side {
  claim identical(result.positions[..], trees) and result.is_missing_only_inside(other.trees)
  claim every tree, fate in result.fates { (fate is :matched) == paired.has(tree) }

  matched = Set.of(paired)
  var fates = List<Fate>(), covered = 0
  for tree, position in trees {
    is_covered = other.covers(position, margin)
    if is_covered { covered += 1 }
    fates.push(fate_of(matched.has(tree), is_covered))
  }

  Side { positions: trees, fates, covered }
}

table fate_of(is_matched: Bool, is_covered: Bool) -> Fate {
  true  | _     => :matched
  false | true  => :missing
  false | false => :outside
}

pub fn Side.count(self, fate: Fate) -> Int { @fates.count(other => other == fate) }

// Unrelated maps still pair a few trees by chance, and the rest would be reported as fallen. Asking
// for both surveys to be mostly matched would refuse a real blowdown.
pub fn Comparison.is_convincing(self) -> Bool {
  @earlier.is_mostly_matched() or @later.is_mostly_matched()
}

// With fewer than this, half of a small shared area is often matched by luck.
const min_matches_inside = 10

// Half of the whole survey has to be matched, or else half of its part of the shared area.
fn Side.is_mostly_matched(self) -> Bool {
  if 2 * @count(:matched) >= @fates.size { return true }
  matched_inside = @covered - @count(:missing)
  matched_inside >= min_matches_inside and 2 * matched_inside >= @covered
}
