// The table of trees and the summary that the command prints.
import csv
import ./comparison { Comparison, Fate, Side }
import ./fit { Surveys }
import ./geometry { Alignment, Point }
import ./legacy { Pair }
import ./search { Contest }
import ./survey { Meters, Survey }

type Status = matched | fallen | appeared | outside

data Row {
  status: Status,
  earlier_id: Text? = none,
  later_id: Text? = none,
  x: Meters,
  y: Meters,
  distance: Meters? = none,
  earlier_height: Meters? = none,
  later_height: Meters? = none,
  height_change: Meters? = none,
}

Row is csv.Csv

fn Row.new(status: Status, position: Point) -> Row {
  Row { status, x: rounded(position.x), y: rounded(position.y) }
}

fn rounded<D: Decimal>(number: F64) -> D {
  D.from_float(number, :half_even) else panic("an aligned tree is never far from the surveys")
}

fn matched_row(surveys: Surveys, alignment: Alignment, pair: Pair) -> Row {
  (earlier, later) = (surveys.earlier.heights[pair.earlier], surveys.later.heights[pair.later])
  Row {
    ..Row(:matched, surveys.earlier.positions[pair.earlier]),
    earlier_id: surveys.earlier.id(pair.earlier),
    later_id: surveys.later.id(pair.later),
    distance: rounded<Meters>(surveys.gap_squared(alignment, pair).sqrt()),
    earlier_height: earlier,
    later_height: later,
    height_change: later - earlier,
  }
}

fn rows(surveys: Surveys, comparison: Comparison) -> List<Row> {
  var all = comparison.fit.pairs.map(pair => matched_row(surveys, comparison.fit.alignment, pair))
  for index, tree in surveys.earlier.trees() {
    row = unmatched_row(comparison.earlier.fates[index], tree.position, if_missing: :fallen)
      else continue
    all.push(Row { ..row, earlier_id: tree.id, earlier_height: tree.height })
  }

  for index, tree in surveys.later.trees() {
    position = comparison.fit.alignment.apply(tree.position)
    row = unmatched_row(comparison.later.fates[index], position, if_missing: :appeared)
      else continue
    all.push(Row { ..row, later_id: tree.id, later_height: tree.height })
  }

  all.sort_by_int(row => Int(row.status))
  all
}

fn unmatched_row(fate: Fate, position: Point, if_missing: Status) -> Row? {
  match fate {
    :matched => none
    :missing => Row(if_missing, position)
    :outside => Row(:outside, position)
  }
}

pub fn trees_csv(surveys: Surveys, comparison: Comparison) -> Text {
  var writer = csv.Writer.for_programs(',', line_ending: :lf)
  writer.write_header<Row>()
  for row in rows(surveys, comparison) {
    writer.write_record(row) catch _ { panic("a row fits its own header") }
  }

  writer.take_text()
}

type Degrees = Decimal(3)

// A turn about the origin would come with a huge shift in map coordinates such as UTM, so this
// describes it as a turn about the later survey's center.
fn movement(later: Survey, alignment: Alignment) -> Text {
  center = geometry.center(later.positions) else return "The later survey has no trees."
  turn = rounded<Degrees>(alignment.radians().to_degrees())
  shift = alignment.apply(center) - center
  "Turned the later survey {turn} degrees about {shown(center)}, and shifted it by {shown(shift)}."
}

fn shown(point: Point) -> Text { "({rounded<Meters>(point.x)}, {rounded<Meters>(point.y)})" }

fn totals(earlier: Side, later: Side) -> Text {
  outside = earlier.count(:outside) + later.count(:outside)
  "{earlier.count(:matched)} matched, {earlier.count(:missing)} fallen, "
    + "{later.count(:missing)} appeared, {outside} outside the shared area."
}

fn verdict(contest: Contest) -> Text {
  triangles = contest.triangles else return "Kept the grid search's fit: triangles proposed none."
  choice = if contest.keeps_grid() { "Kept the grid search's" } else { "Used the triangles'" }
  "{choice} fit: triangles matched {triangles.pairs.size}, and the grid {contest.grid.pairs.size}."
}

pub fn summary(surveys: Surveys, contest: Contest, comparison: Comparison) -> Text {
  """
    {verdict(contest)}
    {movement(surveys.later, comparison.fit.alignment)}
    {totals(comparison.earlier, comparison.later)}
    """
}
