// The rule on heights, which refuses a fit that pairs trees with strangers.
import random
import server/scenarios { CommandResult }
import /src/fit { Surveys }
import /src/forest { Forest, Plan, Plot }
import /src/heights { heights_disagree }
import /src/legacy { Grid }
import /src/search { Contest }
import /src/survey { Meters, Tree }
import ./inputs { Inputs, small_grid }
import ./outcomes { Printed, disagreement, expect_case, expect_table, printed_rows }
import ./samples { irregular_places, whole_meters, with_heights }

with scenarios

// Each survey has seven of eight planted rows.
test "planted rows that fit best a row off are refused" {
  expect Inputs.of_case("planted-rows").run() == disagreement()
}

test "those rows get their true pairs if the grid doesn't shift" {
  expect_case("planted-rows", "42 matched, 0 fallen, 0 appeared, 14 outside", "--grid-shift 0")
}

fn plain_spread(numbers: [Meters]) -> Meters {
  var left = numbers.sorted()
  for _ in 0..numbers.size / 4 { left = copy left[1..left.size - 1] }
  left[left.size - 1] - left[0]
}

// The rule on heights, in README.md's words.
fn plainly_disagree(earlier: [Meters], later: [Meters]) -> Bool {
  grown = List.filled_by(earlier.size, at => later[at] - earlier[at])
  grown.size >= 30 and plain_spread(grown) > max(plain_spread(earlier), plain_spread(later))
}

// The trees stand 6 m apart. If their heights disagree, the message's advice has to give a table.
fn check_plantation_tables(width: F64, check: fn([Printed])) {
  (west, south) = each((0.0, 0.0), (6.0, 0.0), (0.0, 6.0), (6.0, 6.0), (12.0, 0.0))
  plan = Plan {
    earlier: Plot { width },
    later: Plot { west, south, width },
    degrees: each(0.0, 1.3),
    per_hectare: 277.8,
    is_planted: true,
  }

  forest = Forest(each(0..4), plan)
  var outcome = Inputs(forest.earlier, forest.later).run()
  if outcome == disagreement() {
    outcome = Inputs(forest.earlier, forest.later).run("--grid-shift 0")
  }

  expect outcome.exit_code == 0
  check(printed_rows(outcome).filter(row => row.status == "matched"))
}

test "a plantation of 1,000 trees gets a table only of its true pairs" {
  set_time_limit(120s)
  check_plantation_tables(192.0, matches => {
    expect matches.all(row => row.earlier_id == row.later_id)
  })
}

// So few strangers can pass the rule by chance, and some of these do.
test "a plantation of 100 trees gets a table only if its heights pass the rule" {
  set_time_limit(120s)
  check_plantation_tables(60.0, matches => {
    earlier = matches.filter_map(row => row.earlier_height)
    later = matches.filter_map(row => row.later_height)
    expect not plainly_disagree(earlier, later)
  })
}

// The rows of trees that haven't moved, and are listed in the same order in both surveys.
fn unmoved_rows(earlier: [Tree], later: [Tree]) -> List<Text> {
  List.filled_by(earlier.size, at => {
    (a, b) = (earlier[at], later[at])
    place = "{a.position.x.to_fixed(2)},{a.position.y.to_fixed(2)}"
    "matched,{a.id},{b.id},{place},0.00,{a.height},{b.height},{b.height - a.height}"
  })
}

fn expect_verdict(earlier: [Meters], later: [Meters], is_refused: Bool) {
  (first, second) = (with_heights("a", earlier), with_heights("b", later))
  outcome = Inputs(first, second).run()
  if is_refused {
    expect outcome == disagreement()
  } else {
    expect_table(outcome, unmoved_rows(first.trees(), second.trees()))
  }
}

test "heights in reverse order are refused from 30 pairs up" {
  (count, is_refused) = each((29, false), (30, true))
  (earlier, later) = (whole_meters(count, at => 20 + at), whole_meters(count, at => 49 - at))
  expect_verdict(earlier, later, is_refused)
}

test "heights pass if the spreads tie, or if they have an offset and a few broken tops" {
  later =
    each(whole_meters(30, _ => 0), whole_meters(30, at => at + if at % 6 == 0 { 45 } else { 60 }))
  expect_verdict(whole_meters(30, at => 20 + at), later, is_refused: false)
}

// Heights that are a few centimeters apart often give spreads that tie, or nearly do.
test "a fit is refused exactly when its changes spread more than both surveys' heights" (
  seed: Int,
) {
  set_time_limit(120s)
  var rng = random.new(seed), earlier = List<Meters>(), later = List<Meters>()
  (count, variety, noise, kept) =
    (29 + rng.below(5), 1 + rng.below(20), 1 + rng.below(20), rng.below(2))
  for _ in 0..count {
    height = rng.below(variety)
    earlier.push(Meters.units(2000 + height))
    later.push(Meters.units(2030 + kept * height + rng.below(noise)))
  }

  expect_verdict(earlier, later, plainly_disagree(earlier, later))
}

test "heights are judged to the centimeter, as they're printed" {
  var earlier = "", later = ""
  for at, place in irregular_places() {
    earlier.add("{at},{place.x},{place.y},30.00{at % 5} ")
    later.add("{at},{place.x},{place.y},30.00{4 - at % 5} ")
  }

  expect Inputs.of_rows(earlier, later).run().exit_code == 0
}

test "too few matches and luck are reported before heights that disagree" {
  (per_hectare, problem) = each((300.0, "matches too few trees"), (800.0, "could be luck"))
  plan = Plan { earlier: Plot { width: 100.0 }, later: Plot { width: 100.0 }, per_hectare }
  (earlier, later) = (Forest(1, plan).earlier, Forest(2, plan).later)
  surveys = Surveys { earlier, later, max_distance: 2.0 }
  contest = Contest(surveys, Grid { max_shift: 2, max_turn: 1 })
  expect heights_disagree(surveys, contest.winner(surveys).fit)

  stderr = "sametrees: the surveys don't line up: even the best fit {problem}\n"
  expect Inputs(earlier, later).run(small_grid) == CommandResult { exit_code: 1, stderr }
}

test "--max-drop doesn't rescue a fit whose heights disagree" {
  // Splitting first would leave 15 pairs, which are too few for the rule on heights.
  earlier = with_heights("a", whole_meters(30, at => 20 + at))
  later = with_heights("b", whole_meters(30, at => 49 - at))
  expect Inputs(earlier, later).run("--max-drop 0.5") == disagreement()
}
