// sametrees [OPTIONS] EARLIER LATER
//
// Prints a CSV row for each tree on standard output, and a summary on standard error.
import cli
import cores
import io
import system
import ./fit { Surveys }
import ./geometry { Distance }
import ./input { BadFile, read_outline, read_survey, refuse_crowd, was_outlined, was_read }
import ./judgment { Misfit, judge }
import ./legacy { Grid, GridDegrees, GridMeters }
import ./outline { Outlines }
import ./report
import ./search { Contest }

// Aligns two CSV maps of treetops (id, x, y and height, in meters), and lists the trees that match,
// have fallen or have appeared.
data Options {
  earlier: cli.File,
  later: cli.File,
  earlier_outline: cli.File?,    // a CSV (shape, kind, x, y) of the ground that EARLIER saw
  later_outline: cli.File?,      // the same for LATER, in its own coordinates
  max_distance: Distance = 2.0,  // match treetops at most this many meters apart
  max_drop: Distance?,           // count a top that dropped more than N meters as a fall
  reach: Distance = 30.0,        // with no outline, cover what trees surround within N meters
  grid_shift: GridMeters = 10,   // the old search shifts up to this many meters
  grid_turn: GridDegrees = 5,    // the old search turns up to this many degrees
}

Options is cli.Cli { earlier as "EARLIER", later as "LATER" }

type LostOutput { message: Text }

const no_alignment: u8 = 1
const bad_input: u8 = 2
const lost_output: u8 = 3

// Fails if anything that has been printed was lost.
fn flush_output() {
  claim Stdout.write never called

  io.with_stdout(_ => {}) catch e { fail LostOutput { message: "the output is incomplete: {e}" } }
}

// Reads the files, and compares them.
fn run(options: Options) {
  // It compares the two surveys in their order, each with its own outline, by the user's options.
  claim before compare(surveys, outlines, given) {
    was_read(options.earlier, surveys.earlier)
      and was_read(options.later, surveys.later)
      and was_outlined(options.earlier_outline, surveys.earlier, outlines.earlier)
      and was_outlined(options.later_outline, surveys.later, outlines.later)
      and identical(surveys.max_distance, options.max_distance)
      and identical(given, options)
  }

  // That's done once, and nothing else prints.
  claim if succeeds { compare.calls.size == 1 and compare returned _ }
  claim never uses Stdout except [compare]

  both = cores.map([options.earlier, options.later], read_survey)
  refuse_crowd(options.earlier, both[0], options.max_distance)
  refuse_crowd(options.later, both[1], options.max_distance)
  outlines = Outlines {
    earlier: read_outline(options.earlier_outline, both[0]),
    later: read_outline(options.later_outline, both[1]),
  }

  surveys = Surveys { earlier: both[0], later: both[1], max_distance: options.max_distance }
  compare(surveys, outlines, options)
}

// Aligns the surveys, and prints the table and its summary.
fn compare(surveys: Surveys, outlines: Outlines, options: Options) {
  // The fit that's judged is the winner of a contest on the grid that the user asked for.
  claim before judge(_, judged, _, _, _) {
    last Contest.new(surveys, searched) returned held
      and searched.max_shift == options.grid_shift
      and searched.max_turn == options.grid_turn
      and last Contest.winner(held, surveys) returned won
      and identical(judged, won.fit)
  }

  // The table is what `judge` made of it, so it keeps all the rules that are claimed there.
  claim before report.print_trees(compared, reported) {
    identical(compared, surveys)
      and last judge(surveys, _, options.reach, outlines, options.max_drop) returned made
      and identical(reported, made)
  }

  // It's printed once, and the summary is of the same fit.
  claim if succeeds { report.print_trees.calls.size == 1 }
  claim never uses Stdout except [report.print_trees, flush_output]
  claim before report.summary(compared, described, reported) {
    report.print_trees(compared, reported) returned _
      and last Contest.new returned held
      and identical(described, held)
  }

  contest = Contest(surveys, Grid { max_shift: options.grid_shift, max_turn: options.grid_turn })
  winner = contest.winner(surveys)
  comparison = judge(surveys, winner.fit, options.reach, outlines, options.max_drop)
  _ = report.print_trees(surveys, comparison)
  flush_output()
  io.print_error(report.summary(surveys, contest, comparison))
}

fn stop(exit_code: u8, message: Str) -> u8 {
  io.report(exit_code, "sametrees: {system.unquoted_line(message)}")
}

fn main() -> u8 {
  claim before run(given) {
    any cli.read<Options>(_, _, _, _, _) returned parsed { identical(given, parsed) }
  }

  options = cli.read<Options>("sametrees") catch e { return cli.report(e) }
  run(options) catch failure {
    return match failure {
      Misfit(misfit) => stop(no_alignment, misfit.message())
      BadFile(bad) => stop(bad_input, bad.message)
      LostOutput(lost) => stop(lost_output, lost.message)
    }
  }

  0
}
