// Decides whether the winning fit lines the surveys up, and if so what the table says of each tree.
import ./comparison { Comparison }
import ./drops { is_kept_from, without_far_drops }
import ./fit { Fit, Surveys }
import ./geometry { Distance }
import ./heights { heights_disagree }
import ./luck { is_fluke }
import ./outline { Outlines }
import ./row_rules

// Why the surveys don't line up.
pub type Misfit = too_few_matches | luck | heights

pub fn Misfit.message(self) -> Text {
  reason = match self {
    :too_few_matches => "even the best fit matches too few trees"
    :luck => "even the best fit could be luck"
    :heights => "the matched trees' heights disagree. "
      + "If the trees stand in rows, try a smaller --grid-shift."
  }

  "the surveys don't line up: {reason}"
}

// Returns the comparison to print, or fails with a Misfit.
pub fn judge(
  surveys: Surveys,
  fit: Fit,
  reach: Distance,
  outlines: Outlines,
  max_drop: Distance?,
) -> Comparison {
  proved require fit.matches_no_tree_twice(), fit.matches_only_close_trees(surveys)

  // The surveys line up, which is judged before any pair is split.
  claim if succeeds {
    was_convincing(surveys, fit, reach, outlines)
      and last is_fluke(surveys, fit) returned false
      and not heights_disagree(surveys, fit)
  }

  // It compares these surveys and outlines by the same fit, less the pairs that --max-drop splits.
  claim if succeeds {
    last Comparison.new(surveys, _, reach, outlines) returned made
      and identical(result, made)
      and is_kept_from(surveys, result.fit, fit, max_drop)
  }

  // The rules hold for its pairs and its unmatched trees.
  claim if succeeds {
    result.fit.matches_no_tree_twice()
      and result.fit.matches_only_close_trees(surveys)
      and result.follows_shared_area(surveys, reach, outlines)
  }

  // So they hold for the rows of its table.
  claim if succeeds {
    row_rules.has_each_tree_once(surveys, result)
      and row_rules.has_only_earned_statuses(surveys, result, reach, outlines)
      and row_rules.has_changes_only_on_seen_ground(surveys, result, outlines)
  }

  claim if succeeds and max_drop is some(limit) {
    row_rules.matches_exactly_the_small_drops(surveys, result, fit, limit)
  }

  whole = Comparison(surveys, fit, reach, outlines)
  if misfit(surveys, whole) is some(reason) { fail reason }

  // A split pair's trees are judged like any other unmatched ones, so that neither is called fallen
  // or appeared outside the shared area.
  shown = if max_drop is some(limit) {
    Comparison(surveys, without_far_drops(surveys, fit, limit), reach, outlines)
  } else {
    whole
  }

  proof row_rules.each_tree_has_one_row(surveys, shown)
  proof row_rules.each_status_is_earned(surveys, shown, reach, outlines)
  shown
}

// Returns the first reason that applies.
fn misfit(surveys: Surveys, whole: Comparison) -> Misfit? {
  claim if result is none {
    whole.is_convincing()
      and last is_fluke(surveys, whole.fit) returned false
      and not heights_disagree(surveys, whole.fit)
  }

  if not whole.is_convincing() { return :too_few_matches }
  if is_fluke(surveys, whole.fit) { return :luck }
  if heights_disagree(surveys, whole.fit) { return :heights }
  none
}

spec fn was_convincing(surveys: Surveys, fit: Fit, reach: Distance, outlines: Outlines) -> Bool {
  any Comparison.new(compared, judged, given, drawn) returned made {
    identical(compared, surveys)
      and identical(judged, fit)
      and identical(given, reach)
      and identical(drawn, outlines)
      and made.is_convincing()
  }
}
