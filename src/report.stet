// The table of trees and the summary that the command prints.
import parallel
import ./comparison { Comparison, Fate, Side }
import ./fit { Surveys }
import ./geometry { Alignment, Point }
import ./legacy { Pair }
import ./search { Contest }
import ./survey { Survey }
import ./table_text { TableText, needs_no_quotes, rounded }

const header = "status,earlier_id,later_id,x,y,distance,earlier_height,later_height,height_change\n"

const rows_per_piece = 1024
const rows_per_prefetch = 64
const pieces_per_round = 6

// Prints the table in pieces. Each round of them is made while the last is being written.
pub fn print_trees(surveys: Surveys, comparison: Comparison) {
  Stdout.write(header)
  table = Table(surveys, comparison)
  pieces = comparison.fit.pairs.size.ceil_div(rows_per_piece) + 1
  var ready = List<TableText>(), next = List<TableText>()
  for first in 0..pieces by pieces_per_round {
    next.grow_to(min(pieces_per_round, pieces - first), TableText())
    next.truncate(pieces - first)
    _ = parallel.both_complete(
      () => for text in ready { Stdout.write(text.bytes()) },
      () => next.parallel_each((at, edit text) => table.write_piece(first + at, edit text)),
    )
    swap(edit ready, edit next)
  }

  for text in ready { Stdout.write(text.bytes()) }
}

type Table { surveys: Surveys, comparison: read Comparison, has_plain_ids: Bool }

fn Table.new(surveys: Surveys, comparison: Comparison) -> Table {
  has_plain_ids =
    needs_no_quotes(surveys.earlier.ids.joined) and needs_no_quotes(surveys.later.ids.joined)
  Table { surveys, comparison, has_plain_ids }
}

// The last piece has all of the unmatched trees.
simd fn Table.write_piece(self, number: Size, edit text: TableText) {
  text.clear()
  (pairs, first) = (@comparison.fit.pairs[..], number * rows_per_piece)
  if first < pairs.size {
    for some_pairs in pairs[first..].first_items(rows_per_piece).chunks(rows_per_prefetch) {
      // The later trees come in no order, so each would be a wait for memory.
      for pair in some_pairs { @surveys.later.prefetch(pair.later) }
      for pair in some_pairs { @surveys.later.prefetch_id(pair.later) }
      for pair in some_pairs { @add_matched(pair, edit text) }
    }

    return
  }

  @add_unmatched("fallen,", :earlier, :missing, edit text)
  @add_unmatched("appeared,", :later, :missing, edit text)
  @add_unmatched("outside,", :earlier, :outside, edit text)
  @add_unmatched("outside,", :later, :outside, edit text)
}

inline fn Table.add_matched(self, pair: Pair, edit text: TableText) {
  (earlier, later) = (@surveys.earlier, @surveys.later)
  (earlier_id, later_id) = (earlier.id(pair.earlier), later.id(pair.later))
  text.make_room_for_row(earlier_id.size + later_id.size)
  text.add("matched,")
  @add_id(earlier_id, edit text)
  @add_id(later_id, edit text)
  text.add_meters(rounded(earlier.positions[pair.earlier].x), ',')
  text.add_meters(rounded(earlier.positions[pair.earlier].y), ',')
  text.add_meters(rounded(@surveys.gap_squared(@comparison.fit.alignment, pair).sqrt()), ',')
  (before, after) = (earlier.heights[pair.earlier], later.heights[pair.later])
  text.add_meters(before, ',')
  text.add_meters(after, ',')
  text.add_meters(after - before, '\n')
}

type Year = earlier | later

fn Table.add_unmatched(self, status: Str, year: Year, wanted: Fate, edit text: TableText) {
  (survey, side, alignment) = match year {
    :earlier => (@surveys.earlier, @comparison.earlier, Alignment.unmoved())
    :later => (@surveys.later, @comparison.later, @comparison.fit.alignment)
  }

  for tree, fate in side.fates {
    if fate != wanted { continue }
    position = alignment.apply(survey.positions[tree])
    text.make_room_for_row(survey.id(tree).size)
    text.add(status)
    if year is :later { text.add(",") }
    @add_id(survey.id(tree), edit text)
    if year is :earlier { text.add(",") }
    text.add_meters(rounded(position.x), ',')
    text.add_meters(rounded(position.y), ',')
    text.add(if year is :earlier { "," } else { ",," })
    text.add_meters(survey.heights[tree], ',')
    text.add(if year is :earlier { ",\n" } else { "\n" })
  }
}

inline fn Table.add_id(self, id: Str, edit text: TableText) {
  if @has_plain_ids or needs_no_quotes(id) { text.add(id) } else { text.add_any_text(id) }
  text.add(",")
}

type Degrees = Decimal(3)

// A turn about the origin would come with a huge shift in map coordinates such as UTM, so this
// describes it as a turn about the later survey's center.
fn movement(later: Survey, alignment: Alignment) -> Text {
  center = geometry.center(later.positions) else return "The later survey has no trees."
  turn =
    Degrees.from_float(alignment.radians().to_degrees(), :half_even) else panic("a turn is small")
  shift = alignment.apply(center) - center
  "Turned the later survey {turn} degrees about {shown(center)}, and shifted it by {shown(shift)}."
}

fn shown(point: Point) -> Text { "({rounded(point.x)}, {rounded(point.y)})" }

fn totals(earlier: Side, later: Side) -> Text {
  outside = earlier.count(:outside) + later.count(:outside)
  "{earlier.count(:matched)} matched, {earlier.count(:missing)} fallen, "
    + "{later.count(:missing)} appeared, {outside} outside the shared area."
}

fn verdict(contest: Contest) -> Text {
  triangles = contest.triangles else return "Kept the grid search's fit: triangles proposed none."
  choice = if contest.keeps_grid() { "Kept the grid search's" } else { "Used the triangles'" }
  "{choice} fit: triangles matched {triangles.pairs.size}, and the grid {contest.grid.pairs.size}."
}

pub fn summary(surveys: Surveys, contest: Contest, comparison: Comparison) -> Text {
  """
    {verdict(contest)}
    {movement(surveys.later, comparison.fit.alignment)}
    {totals(comparison.earlier, comparison.later)}
    """
}
