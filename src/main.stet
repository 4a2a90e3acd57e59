// sametrees [OPTIONS] EARLIER LATER
//
// Prints a CSV row for each tree on standard output, and a summary on standard error.
import cli
import cores
import io
import system
import ./comparison { Comparison }
import ./drops { is_kept_from, without_far_drops }
import ./fit { Fit, Surveys }
import ./geometry { Distance }
import ./heights { heights_disagree }
import ./input { BadFile, read_outline, read_survey, refuse_crowd, was_outlined, was_read }
import ./legacy { Grid, GridDegrees, GridMeters }
import ./luck { is_fluke }
import ./outline { Outlines }
import ./report
import ./row_rules
import ./search { Contest }

// Aligns two CSV maps of treetops (id, x, y and height, in meters), and lists the trees that match,
// have fallen or have appeared.
data Options {
  earlier: cli.File,
  later: cli.File,
  earlier_outline: cli.File?,    // a CSV (shape, kind, x, y) of the ground that EARLIER saw
  later_outline: cli.File?,      // the same for LATER, in its own coordinates
  max_distance: Distance = 2.0,  // match treetops at most this many meters apart
  max_drop: Distance?,           // count a top that dropped more than N meters as a fall
  reach: Distance = 30.0,        // with no outline, cover what trees surround within N meters
  grid_shift: GridMeters = 10,   // the old search shifts up to this many meters
  grid_turn: GridDegrees = 5,    // the old search turns up to this many degrees
}

Options is cli.Cli { earlier as "EARLIER", later as "LATER" }

type Failure { exit_code: u8, message: Text }

const no_alignment: u8 = 1
const bad_input: u8 = 2
const lost_output: u8 = 3

// Fails if anything that has been printed was lost.
fn flush_output() {
  claim Stdout.write never called

  io.with_stdout(_ => {}) catch e {
    fail Failure { exit_code: lost_output, message: "the output is incomplete: {e}" }
  }
}

spec fn was_convincing(surveys: Surveys, fit: Fit, reach: Distance, outlines: Outlines) -> Bool {
  any Comparison.new(compared, judged, given, drawn) returned made {
    identical(compared, surveys)
      and identical(judged, fit)
      and identical(given, reach)
      and identical(drawn, outlines)
      and made.is_convincing()
  }
}

fn run(options: Options) {
  // The surveys are those of the two files, in their order.
  claim before report.print_trees(compared, _) {
    was_read(options.earlier, compared.earlier) and was_read(options.later, compared.later)
  }

  // The rules hold for whatever is reported, at the distance and the reach that the user asked for.
  claim before report.print_trees(compared, reported) {
    identical(compared.max_distance, options.max_distance)
      and reported.fit.matches_no_tree_twice()
      and reported.fit.matches_only_close_trees(compared)
      and last Comparison.new(_, _, _, drawn) returned _
      and reported.follows_shared_area(compared, options.reach, drawn)
  }

  // So they hold for the rows of its table.
  claim before report.print_trees(compared, reported) {
    row_rules.has_each_tree_once(compared, reported)
      and last Comparison.new(_, _, _, drawn) returned _
      and row_rules.has_only_earned_statuses(compared, reported, options.reach, drawn)
      and row_rules.has_changes_only_on_seen_ground(compared, reported, drawn)
  }

  // Each outline is the one that was given for its survey.
  claim before report.print_trees(compared, reported) {
    last Comparison.new(compared, _, reach, drawn) returned made
      and identical(reach, options.reach)
      and was_outlined(options.earlier_outline, compared.earlier, drawn.earlier)
      and was_outlined(options.later_outline, compared.later, drawn.later)
      and identical(reported, made)
  }

  // The fit is the winner of a contest on those surveys, with the grid that the user asked for.
  // It lacks only the pairs that --max-drop splits.
  claim before report.print_trees(compared, reported) {
    last Contest.new(compared, searched) returned held
      and searched.max_shift == options.grid_shift
      and searched.max_turn == options.grid_turn
      and is_kept_from(compared, reported.fit, held.winner(compared).fit, options.max_drop)
  }

  claim before report.print_trees(compared, reported) {
    if options.max_drop is some(limit) {
      last Contest.new returned held
        and row_rules.matches_exactly_the_small_drops(
          compared,
          reported,
          held.winner(compared).fit,
          limit,
        )
    }
  }

  // No table is printed for a fit that fails the rule on heights.
  claim before report.print_trees(compared, _) {
    last Contest.new returned held and not heights_disagree(compared, held.winner(compared).fit)
  }

  // A table is printed only if the surveys line up, which is judged before any pair is split.
  claim before report.print_trees(compared, _) {
    last Contest.new returned held
      and last is_fluke(compared, judged) returned false
      and identical(judged, held.winner(compared).fit)
      and last Comparison.new(_, _, _, drawn) returned _
      and was_convincing(compared, judged, options.reach, drawn)
  }

  // It's printed once, and the summary is of the same fit.
  claim if succeeds { report.print_trees.calls.size == 1 }
  claim never uses Stdout except [report.print_trees, flush_output]
  claim before report.summary(compared, described, reported) {
    report.print_trees(compared, reported) returned _
      and last Contest.new returned held
      and identical(described, held)
  }

  both = cores.map([options.earlier, options.later], read_survey)
  refuse_crowd(options.earlier, both[0], options.max_distance)
  refuse_crowd(options.later, both[1], options.max_distance)
  outlines = Outlines {
    earlier: read_outline(options.earlier_outline, both[0]),
    later: read_outline(options.later_outline, both[1]),
  }

  surveys = Surveys { earlier: both[0], later: both[1], max_distance: options.max_distance }
  grid = Grid { max_shift: options.grid_shift, max_turn: options.grid_turn }
  contest = Contest(surveys, grid)
  comparison = Comparison(surveys, contest.winner(surveys).fit, options.reach, outlines)
  if not comparison.is_convincing() {
    message = "the surveys don't line up: even the best fit matches too few trees"
    fail Failure { exit_code: no_alignment, message }
  }

  if is_fluke(surveys, comparison.fit) {
    message = "the surveys don't line up: even the best fit could be luck"
    fail Failure { exit_code: no_alignment, message }
  }

  if heights_disagree(surveys, comparison.fit) {
    message = "the surveys don't line up: the matched trees' heights disagree. "
      + "If the trees stand in rows, try a smaller --grid-shift."
    fail Failure { exit_code: no_alignment, message }
  }

  // A split pair's trees are judged like any other unmatched ones, so that neither is called fallen
  // or appeared outside the shared area.
  shown = if options.max_drop is some(max_drop) {
    kept = without_far_drops(surveys, comparison.fit, max_drop)
    Comparison(surveys, kept, options.reach, outlines)
  } else {
    comparison
  }

  proof row_rules.each_tree_has_one_row(surveys, shown)
  proof row_rules.each_status_is_earned(surveys, shown, options.reach, outlines)
  _ = report.print_trees(surveys, shown)
  flush_output()
  io.print_error(report.summary(surveys, contest, shown))
}

fn stop(exit_code: u8, message: Str) -> u8 {
  io.report(exit_code, "sametrees: {system.unquoted_line(message)}")
}

fn main() -> u8 {
  claim before run(given) {
    any cli.read<Options>(_, _, _, _, _) returned parsed { identical(given, parsed) }
  }

  options = cli.read<Options>("sametrees") catch e { return cli.report(e) }
  run(options) catch failure {
    return match failure {
      BadFile(bad) => stop(bad_input, bad.message)
      Failure(other) => stop(other.exit_code, other.message)
    }
  }

  0
}
