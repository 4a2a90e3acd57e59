import csv
import sim
import system { FakeStdout }
import ./fit { scored }
import ./forest { Forest, Plan, Plot, any_forest }
import ./outline { Outlines }
import ./survey { Meters, Tree }

// The plain version makes a record for each row, and has the library write it.
data Record {
  status: Status,
  earlier_id: Text? = none,
  later_id: Text? = none,
  x: Meters,
  y: Meters,
  distance: Meters? = none,
  earlier_height: Meters? = none,
  later_height: Meters? = none,
  height_change: Meters? = none,
}

Record is csv.Csv

fn Record.new(status: Status, position: Point) -> Record {
  Record { status, x: plainly_rounded(position.x), y: plainly_rounded(position.y) }
}

fn plainly_rounded(number: F64) -> Meters {
  Meters.from_float(number, :half_even) else panic("an aligned tree is never far from the surveys")
}

fn matched_row(surveys: Surveys, alignment: Alignment, pair: Pair) -> Record {
  (earlier, later) = (surveys.earlier.heights[pair.earlier], surveys.later.heights[pair.later])
  Record {
    ..Record(:matched, surveys.earlier.positions[pair.earlier]),
    earlier_id: surveys.earlier.id(pair.earlier),
    later_id: surveys.later.id(pair.later),
    distance: plainly_rounded(surveys.gap_squared(alignment, pair).sqrt()),
    earlier_height: earlier,
    later_height: later,
    height_change: later - earlier,
  }
}

fn rows(surveys: Surveys, comparison: Comparison) -> List<Record> {
  var all = comparison.fit.pairs.map(pair => matched_row(surveys, comparison.fit.alignment, pair))
  for index, tree in surveys.earlier.trees() {
    row = unmatched_row(comparison.earlier.fates[index], tree.position, if_missing: :fallen)
      else continue
    all.push(Record { ..row, earlier_id: tree.id, earlier_height: tree.height })
  }

  for index, tree in surveys.later.trees() {
    position = comparison.fit.alignment.apply(tree.position)
    row = unmatched_row(comparison.later.fates[index], position, if_missing: :appeared)
      else continue
    all.push(Record { ..row, later_id: tree.id, later_height: tree.height })
  }

  all.sort_by_int(row => Int(row.status))
  all
}

fn unmatched_row(fate: Fate, position: Point, if_missing: Status) -> Record? {
  match fate {
    :matched => none
    :missing => Record(if_missing, position)
    :outside => Record(:outside, position)
  }
}

fn plain_table(surveys: Surveys, comparison: Comparison) -> Text {
  var writer = csv.Writer.for_programs(',', line_ending: :lf)
  writer.write_header<Record>()
  for row in rows(surveys, comparison) {
    writer.write_record(row) catch _ { panic("a row fits its own header") }
  }

  writer.take_text()
}

fn expect_plain_table(earlier: Survey, later: Survey, alignment: Alignment) {
  surveys = Surveys { earlier, later, max_distance: 2.0 }
  comparison = Comparison(surveys, scored(surveys, alignment), 30.0, Outlines {})
  var printed = FakeStdout.new()
  with Stdout = edit printed { _ = print_trees(surveys, comparison) }
  expect printed.out.utf8_lossy() == plain_table(surveys, comparison)
}

fn renamed(survey: Survey, names: [Text]) -> Survey {
  trees = survey.trees()
  Survey.of(List.filled_by(trees.size, at => Tree {
    ..trees[at],
    id: names.get(at) else trees[at].id,
  }))
}

test "the table is the plain version's, whatever the ids" (seed: Int, names: List<Text>) {
  forest = any_forest(seed, 50)
  odd: List<Text> = ["a,b", `"""`, " c ", "d\ne", "=é"]
  expect_plain_table(
    renamed(forest.earlier, names),
    renamed(forest.later, odd[..Sim.below(6)]),
    sim.one_of([forest.truth, Alignment.unmoved()]),
  )
}

test "a table of several rounds of pieces is written in order" {
  plot = Plot { width: 900.0 }
  forest = Forest(1, Plan { earlier: plot, later: plot })
  expect_plain_table(forest.earlier, forest.later, forest.truth)
}
