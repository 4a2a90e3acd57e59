// What a reader of the table relies on, stated of its rows.
import ./comparison { Comparison, Fate, is_in_shared_area }
import ./coverage { Coverage }
import ./drops { drops_at_most }
import ./fit { Fit, Surveys }
import ./geometry { Alignment, Distance, Point, distance_squared }
import ./ground_rules
import ./legacy { Pair }
import ./outline { Outline, Outlines }
import ./rows { Row, Status, Year, all_rows, lone_row, lone_rows, matched_rows }

// No tree of either survey is left out, or printed twice.
pub spec fn has_each_tree_once(surveys: Surveys, comparison: Comparison) -> Bool {
  all = all_rows(comparison)
  (every tree in 0..surveys.earlier.size() { mentions(all, :earlier, tree) == 1 })
    and (every tree in 0..surveys.later.size() { mentions(all, :later, tree) == 1 })
}

spec fn mentions(some_rows: [Row], year: Year, tree: Int) -> Int {
  some_rows.count(row => (if year is :earlier { row.earlier } else { row.later }) == tree)
}

// Each row has the trees that its status calls for. A match is within the allowed distance, and a
// tree that has fallen or appeared stands in the shared area. If the other survey has an outline,
// a tree that's outside doesn't.
pub spec fn has_only_earned_statuses(
  surveys: Surveys,
  comparison: Comparison,
  reach: Distance,
  outlines: Outlines,
) -> Bool {
  (earlier, later) = comparison.coverages(surveys, reach, outlines)
  every row in all_rows(comparison) { is_earned(row, earlier, later, surveys.max_distance) }
}

spec fn is_earned(row: Row, earlier: Coverage, later: Coverage, distance: Distance) -> Bool {
  match (row.status, row.earlier, row.later) {
    (:matched, some(a), some(b)) => earlier.survey.has(a)
      and later.survey.has(b)
      and distance_squared(earlier.survey.positions[a], place(later, b)) <= distance * distance
    (:fallen, some(a), none) => is_shared(a, earlier, later, distance)
    (:appeared, none, some(b)) => is_shared(b, later, earlier, distance)
    (:outside, some(a), none) => may_be_outside(a, earlier, later, distance)
    (:outside, none, some(b)) => may_be_outside(b, later, earlier, distance)
    else => false
  }
}

spec fn is_shared(tree: Int, own: Coverage, other: Coverage, distance: Distance) -> Bool {
  own.survey.has(tree) and is_in_shared_area(own.survey.positions[tree], own, other, distance)
}

spec fn may_be_outside(tree: Int, own: Coverage, other: Coverage, distance: Distance) -> Bool {
  own.survey.has(tree) and (other.outline is none or not is_shared(tree, own, other, distance))
}

// No tree has fallen or appeared on ground that either outline says wasn't seen, whatever the
// margin and the reach.
pub spec fn has_changes_only_on_seen_ground(
  surveys: Surveys,
  comparison: Comparison,
  outlines: Outlines,
) -> Bool {
  (unmoved, moved) = (Alignment.unmoved(), comparison.fit.alignment)
  every row in all_rows(comparison) {
    match (row.status, row.earlier, row.later) {
      (:fallen, some(a), _) => surveys.earlier.positions.get(a) is some(position)
        and allows(outlines.earlier, unmoved, position)
        and allows(outlines.later, moved, unmoved.apply(position))
      (:appeared, _, some(b)) => surveys.later.positions.get(b) is some(position)
        and allows(outlines.later, unmoved, position)
        and allows(outlines.earlier, unmoved, moved.apply(position))
      else => row.status is :matched | :outside
    }
  }
}

spec fn allows(given: read Outline?, alignment: Alignment, point: Point) -> Bool {
  if given is some(drawn) { ground_rules.saw(drawn, alignment, point) }
}

spec fn place(own: Coverage, tree: Int) -> Point {
  require own.survey.has(tree)

  own.alignment.apply(own.survey.positions[tree])
}

// No matched row shows a drop of more than the limit, and the whole fit's other pairs have theirs.
pub spec fn matches_exactly_the_small_drops(
  surveys: Surveys,
  comparison: Comparison,
  whole: Fit,
  limit: Distance,
) -> Bool {
  every pair: Pair {
    row = Row { status: :matched, earlier: Int(pair.earlier), later: Int(pair.later) }
    all_rows(comparison).has(row) == (whole.pairs.has(pair) and drops_at_most(surveys, pair, limit))
  }
}

pub proof fn each_tree_has_one_row(surveys: Surveys, comparison: Comparison) {
  require comparison.fit.matches_no_tree_twice(), comparison.matches_exactly_the_paired(surveys)
  claim has_each_tree_once(surveys, comparison)

  // A tree is either in one pair, or has a fate that puts it in one of the other groups.
  prove every tree in 0..surveys.earlier.size() {
    mentions(all_rows(comparison), :earlier, tree) == 1
  } by {
    count_all_rows(comparison, :earlier, tree)
  }

  // The same goes for the later survey.
  prove every tree in 0..surveys.later.size() {
    mentions(all_rows(comparison), :later, tree) == 1
  } by {
    count_all_rows(comparison, :later, tree)
  }
}

spec fn is_paired(pairs: [Pair], year: Year, tree: Int) -> Bool {
  match year {
    :earlier => pairs.any(pair => pair.earlier == tree)
    :later => pairs.any(pair => pair.later == tree)
  }
}

proof fn count_all_rows(comparison: Comparison, year: Year, tree: Int) {
  spec earlier = comparison.earlier.fates
  spec later = comparison.later.fates
  spec fate = if year is :earlier { earlier.get(tree) } else { later.get(tree) }

  require comparison.fit.matches_no_tree_twice()

  claim mentions(all_rows(comparison), year, tree)
    == Int(is_paired(comparison.fit.pairs, year, tree)) + Int(fate is some(:missing | :outside))

  count_matched_rows(comparison.fit, comparison.fit.pairs.size, year, tree)
  count_lone_rows(:fallen, :earlier, earlier, :missing, year, tree)
  count_lone_rows(:appeared, :later, later, :missing, year, tree)
  count_lone_rows(:outside, :earlier, earlier, :outside, year, tree)
  count_lone_rows(:outside, :later, later, :outside, year, tree)
}

proof fn count_matched_rows(fit: Fit, count: Int, year: Year, tree: Int) {
  require fit.matches_no_tree_twice(), 0 <= count <= fit.pairs.size
  claim mentions(matched_rows(fit.pairs[..count]), year, tree)
    == Int(is_paired(fit.pairs[..count], year, tree))

  if count > 0 { count_matched_rows(fit, count - 1, year, tree) }
}

proof fn count_lone_rows(
  status: Status,
  own: Year,
  fates: [Fate],
  wanted: Fate,
  year: Year,
  tree: Int,
) {
  claim mentions(lone_rows(status, own, fates, wanted), year, tree)
    == Int(year == own and fates.get(tree) == wanted)

  if fates.size > 0 {
    count_lone_rows(status, own, fates[..fates.size - 1], wanted, year, tree)
  }
}

pub proof fn each_status_is_earned(
  surveys: Surveys,
  comparison: Comparison,
  reach: Distance,
  outlines: Outlines,
) {
  require comparison.fit.matches_only_close_trees(surveys),
    comparison.follows_shared_area(surveys, reach, outlines)
  claim has_only_earned_statuses(surveys, comparison, reach, outlines)
  claim has_changes_only_on_seen_ground(surveys, comparison, outlines)

  lone_rows_have_their_fate(:fallen, :earlier, comparison.earlier.fates, :missing)
  lone_rows_have_their_fate(:appeared, :later, comparison.later.fates, :missing)
  lone_rows_have_their_fate(:outside, :earlier, comparison.earlier.fates, :outside)
  lone_rows_have_their_fate(:outside, :later, comparison.later.fates, :outside)
}

proof fn lone_rows_have_their_fate(status: Status, year: Year, fates: [Fate], wanted: Fate) {
  claim every row in lone_rows(status, year, fates, wanted) {
    any tree in 0..fates.size {
      fates[tree] == wanted and row == lone_row(status, year, tree)
    }
  }

  if fates.size > 0 {
    lone_rows_have_their_fate(status, year, fates[..fates.size - 1], wanted)
  }
}
