// What became of each tree, given a fit.
import ./coverage { Coverage }
import ./fit { Fit, Surveys }
import ./geometry { Alignment, Distance, Point }
import ./outline { Outlines }

// A tree is in the shared area if its own survey saw its place and the other covers it. It's
// missing if it has no match there. So a missing earlier tree seems to have fallen, and a missing
// later one to have appeared.
pub type Fate = matched | missing | outside

// How many of a survey's trees are matched. Under half, the matches in the shared area are counted.
pub type MatchedShare = at_least_half | under_half(in_shared_area: Int)

// One survey's trees, in its own order.
pub data Side { fates: List<Fate>, matched: MatchedShare }

pub data Comparison { fit: Fit, earlier: Side, later: Side }

pub spec fn is_in_shared_area(
  position: Point,
  own: Coverage,
  other: Coverage,
  margin: Distance,
) -> Bool {
  own.saw(position) and other.covers(own.alignment.apply(position), margin)
}

// Every tree that's called missing stands in the shared area. If the other survey has an outline,
// no tree that's called outside does.
spec fn Side.follows_shared_area(self, own: Coverage, other: Coverage, margin: Distance) -> Bool {
  @fates.size == own.survey.size() and every tree, position in own.survey.positions {
    match @fates[tree] {
      :matched => true
      :missing => is_in_shared_area(position, own, other, margin)
      :outside => other.outline is none or not is_in_shared_area(position, own, other, margin)
    }
  }
}

// Each survey's ground, on the earlier map.
pub spec fn Comparison.coverages(
  self,
  surveys: Surveys,
  reach: Distance,
  outlines: Outlines,
) -> (Coverage, Coverage) {
  (
    Coverage {
      survey: surveys.earlier,
      alignment: Alignment.unmoved(),
      reach,
      outline: outlines.earlier,
    },
    Coverage { survey: surveys.later, alignment: @fit.alignment, reach, outline: outlines.later },
  )
}

// A tree outside the shared area has neither fallen nor appeared.
pub spec fn Comparison.follows_shared_area(
  self,
  surveys: Surveys,
  reach: Distance,
  outlines: Outlines,
) -> Bool {
  (earlier, later) = @coverages(surveys, reach, outlines)
  @earlier.follows_shared_area(earlier, later, surveys.max_distance)
    and @later.follows_shared_area(later, earlier, surveys.max_distance)
}

// Each tree has a fate, and is called matched exactly when it's in a pair.
pub spec fn Comparison.matches_exactly_the_paired(self, surveys: Surveys) -> Bool {
  @earlier.fates.size == surveys.earlier.size()
    and @later.fates.size == surveys.later.size()
    and (every tree, fate in @earlier.fates {
      (fate is :matched) == @fit.pairs.any(pair => pair.earlier == tree)
    })
    and (every tree, fate in @later.fates {
      (fate is :matched) == @fit.pairs.any(pair => pair.later == tree)
    })
}

pub fn Comparison.new(
  surveys: Surveys,
  take fit: Fit,
  reach: Distance,
  outlines: Outlines,
) -> Comparison {
  claim identical(result.fit, fit)
  claim result.follows_shared_area(surveys, reach, outlines)
  claim result.matches_exactly_the_paired(surveys)

  var earlier_matched = List.filled(surveys.earlier.size(), false)
  var later_matched = List.filled(surveys.later.size(), false)
  for at, pair in fit.pairs {
    invariant every tree, is_matched in earlier_matched {
      is_matched == fit.pairs[..at].any(done => done.earlier == tree)
    }

    invariant every tree, is_matched in later_matched {
      is_matched == fit.pairs[..at].any(done => done.later == tree)
    }

    (earlier_matched[pair.earlier], later_matched[pair.later]) = (true, true)
  }

  earlier = Coverage {
    survey: surveys.earlier,
    alignment: Alignment.unmoved(),
    reach,
    outline: outlines.earlier,
  }

  later = Coverage {
    survey: surveys.later,
    alignment: fit.alignment,
    reach,
    outline: outlines.later,
  }

  Comparison {
    earlier: side_of(earlier, earlier_matched, later, surveys.max_distance),
    later: side_of(later, later_matched, earlier, surveys.max_distance),
    fit,
  }
}

fn side_of(own: Coverage, matched: [Bool], other: Coverage, margin: Distance) -> Side {
  require matched.size == own.survey.size()
  claim result.fates.size == matched.size
  claim every tree, fate in result.fates { (fate is :matched) == matched[tree] }
  claim result.follows_shared_area(own, other, margin)

  // The matched trees' places only matter to `is_mostly_matched`, and only if there are few.
  has_few_matches = 2 * matched.count(is_matched => is_matched) < matched.size
  var asked = List<Size>()
  for tree, is_matched in matched {
    invariant every done in 0..tree { matched[done] or asked.has(done) }

    if has_few_matches or not is_matched { asked.push(tree) }
  }

  seen = own.saw_each(asked)
  covered =
    other.covers_each(asked.map(tree => own.alignment.apply(own.survey.positions[tree])), margin)
  var fates = List.filled(matched.size, Fate.matched), matched_inside = 0
  for at, tree in asked {
    invariant every index, fate in fates {
      (fate is :matched) == (matched[index] or not asked[..at].has(index))
    }

    is_shared = seen[at] and covered[at]
    fates[tree] = fate_of(matched[tree], is_shared)
    if matched[tree] and is_shared { matched_inside += 1 }
  }

  Side {
    fates,
    matched: if has_few_matches { :under_half(matched_inside) } else { :at_least_half },
  }
}

table fate_of(is_matched: Bool, is_shared: Bool) -> Fate {
  true  | _     => :matched
  false | true  => :missing
  false | false => :outside
}

pub fn Side.count(self, fate: Fate) -> Int { @fates.count(other => other == fate) }

// Unrelated maps still pair a few trees by chance, and the rest would be reported as fallen. Asking
// for both surveys to be mostly matched would refuse a real blowdown.
pub fn Comparison.is_convincing(self) -> Bool {
  @earlier.is_mostly_matched() or @later.is_mostly_matched()
}

// With fewer than this, half of a small shared area is often matched by luck.
const min_matches_inside = 10

// Half of the whole survey has to be matched, or else half of its part of the shared area.
fn Side.is_mostly_matched(self) -> Bool {
  match @matched {
    :at_least_half => true
    :under_half(inside) => inside >= min_matches_inside and inside >= @count(:missing)
  }
}
