// Reads what the command printed, and says what it should print, for the tests in this folder.
import csv
import server/scenarios { CommandResult }
import /src/survey { Meters, Survey }
import ./inputs { Inputs, case_file }

// A row of the table.
pub data Printed {
  status: Text,
  earlier_id: Text?,
  later_id: Text?,
  x: F64,
  y: F64,
  earlier_height: Meters?,
  later_height: Meters?,
  height_change: Meters?,
}

pub Printed is csv.Csv

pub fn printed_rows(outcome: CommandResult) -> List<Printed> {
  csv.decode<Printed>(outcome.stdout, ',')
}

pub fn printed_pairs(outcome: CommandResult) -> List<(Text, Text)> {
  printed_rows(outcome).filter_map(row => (try row.earlier_id, try row.later_id))
}

pub fn expect_each_tree_once(rows: [Printed], earlier: Survey, later: Survey) {
  (earlier_ids, later_ids) =
    (earlier.trees().map(tree => tree.id), later.trees().map(tree => tree.id))
  expect rows.filter_map(row => row.earlier_id).sorted() == earlier_ids.sorted()
  expect rows.filter_map(row => row.later_id).sorted() == later_ids.sorted()
}

// The last line of the summary.
pub fn plain_totals(rows: [Printed]) -> Text {
  counts = ["matched", "fallen", "appeared", "outside"].map(status => {
    "{rows.count(row => row.status == status)} {status}"
  })

  "{counts.join(", ")} the shared area."
}

// Runs one of the folders in cases/, and expects its table and these words in its summary.
pub fn expect_case(name: Str, summary: Str, options: Str = "") {
  outcome = Inputs.of_case(name).run(options)
  expect outcome.stderr.contains(summary)
  expect outcome.exit_code == 0 and case_file(name, "changes.csv") == outcome.stdout.bytes
}

// What a bad file gets.
pub fn refusal(message: Str) -> CommandResult {
  CommandResult { exit_code: 2, stderr: "sametrees: {message}\n" }
}

// What a survey of this many trees gets, if most of them are crowded.
pub fn crowd_refusal(name: Str, trees: Size) -> CommandResult {
  others = if trees <= 10 { "all the" } else { "10" }
  refusal("{name}: most trees have {others} others within --max-distance. Are x and y in meters?")
}

// What a fit gets if it fails the rule on heights.
pub fn disagreement() -> CommandResult {
  problem = "the surveys don't line up: the matched trees' heights disagree."
  advice = "If the trees stand in rows, try a smaller --grid-shift."
  CommandResult { exit_code: 1, stderr: "sametrees: {problem} {advice}\n" }
}

// Expects exactly these rows under the header.
pub fn expect_table(outcome: CommandResult, rows: [Text]) {
  expect outcome.exit_code == 0
  expect outcome.stdout.cut('\n').1 == rows.join("\n") + "\n"
}
