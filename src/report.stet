// The table of trees and the summary that the command prints.
import parallel
import ./comparison { Comparison, Fate, Side }
import ./fit { Surveys }
import ./geometry { Alignment, Point }
import ./legacy { Pair }
import ./printout { Printout }
import ./rows {
  Row, Status, Year, line, lines, lone_row, lone_rows, matched_rows, table_csv, unmatched_rows,
}
import ./search { Contest, Winner }
import ./survey { Survey }
import ./table_text { TableText, is_plain, needs_no_quotes, rounded }

const header = "status,earlier_id,later_id,x,y,distance,earlier_height,later_height,height_change\n"

const rows_per_piece = 1024
const rows_per_prefetch = 64
const pieces_per_round = 6

// Prints the table in pieces. Each round of them is made while the last is being written.
pub fn print_trees(surveys: Surveys, comparison: Comparison) -> Printout {
  // It prints exactly the table, and all that it prints is in the one printout.
  claim result.text == table_csv(surveys, comparison)
  claim Printout.new.calls.size == 1
  claim never uses Stdout except [Printout.add]

  var out = Printout()
  out.add(header)
  table = Table(surveys, comparison)
  pieces = comparison.fit.pairs.size.ceil_div(rows_per_piece) + 1
  var ready = List<TableText>(), next = List<TableText>(), first: Size = 0
  while first < pieces {
    invariant out.text + joined(ready) == header.bytes + table.lines(table.first_pieces(first))

    count = min(pieces_per_round, pieces - first)
    next.grow_to(count, TableText())
    next.truncate(count)
    _ = parallel.both_complete(
      () => print_pieces(ready, edit out),
      () => table.write_pieces(first, edit next),
    )
    swap(edit ready, edit next)
    first += count
  }

  print_pieces(ready, edit out)
  proof pieces_have_every_row(table, pieces)
  out
}

spec fn joined(pieces: [TableText]) -> [u8] { pieces.flat_map(text => text.written()) }

fn print_pieces(pieces: [TableText], edit out: Printout) {
  claim out.text == old out.text + joined(pieces)

  for text in pieces { out.add(text.bytes()) }
}

type Table { surveys: Surveys, comparison: read Comparison, has_plain_ids: Bool }
  claim if @has_plain_ids {
    is_plain(@surveys.earlier.ids.joined) and is_plain(@surveys.later.ids.joined)
  }

fn Table.new(surveys: Surveys, comparison: Comparison) -> Table {
  has_plain_ids =
    needs_no_quotes(surveys.earlier.ids.joined) and needs_no_quotes(surveys.later.ids.joined)
  Table { surveys, comparison, has_plain_ids }
}

spec fn Table.lines(self, some_rows: [Row]) -> [u8] {
  lines(@surveys, @comparison.fit.alignment, some_rows)
}

// The last piece has all of the unmatched trees.
spec fn Table.piece(self, number: Int) -> List<Row> {
  (pairs, first) = (@comparison.fit.pairs, number * rows_per_piece)
  if not 0 <= first < pairs.size { return unmatched_rows(@comparison) }
  matched_rows(pairs[first..min(first + rows_per_piece, pairs.size)])
}

spec fn Table.first_pieces(self, count: Int) -> List<Row> {
  if count <= 0 { [] } else { @first_pieces(count - 1) + @piece(count - 1) }
}

proof fn pieces_have_every_row(table: Table, count: Int) {
  spec pairs = table.comparison.fit.pairs
  spec full = pairs.size.ceil_div(rows_per_piece)
  claim if 0 <= count <= full {
    table.first_pieces(count) == matched_rows(pairs[..min(count * rows_per_piece, pairs.size)])
  }

  claim if count == full + 1 { table.first_pieces(count) == rows.all_rows(table.comparison) }

  if count > 0 { pieces_have_every_row(table, count - 1) }
}

fn Table.write_pieces(self, first: Size, edit texts: [TableText]) {
  claim @lines(@first_pieces(first)) + joined(texts) == @lines(@first_pieces(first + texts.size))

  texts.parallel_each((at, edit text) => @write_piece(first + at, edit text))
  prove every at, text in texts { text.written() == @lines(@piece(first + at)) }
  prove every count in 0..texts.size + 1 {
    @lines(@first_pieces(first)) + joined(texts[..count]) == @lines(@first_pieces(first + count))
  }
}

fn Table.write_piece(self, number: Size, edit text: TableText) {
  claim text.written() == @lines(@piece(number))

  text.clear()
  (pairs, first) = (@comparison.fit.pairs[..], number * rows_per_piece)
  if first < pairs.size {
    @add_pairs(pairs[first..].first_items(rows_per_piece), edit text)
    return
  }

  @add_unmatched(:fallen, :earlier, :missing, edit text)
  @add_unmatched(:appeared, :later, :missing, edit text)
  @add_unmatched(:outside, :earlier, :outside, edit text)
  @add_unmatched(:outside, :later, :outside, edit text)
}

simd fn Table.add_pairs(self, pairs: [Pair], edit text: TableText) {
  claim text.written() == (old text).written() + @lines(matched_rows(pairs))

  for at, pair in pairs {
    invariant text.written() == (old text).written() + @lines(matched_rows(pairs[..at]))

    if at % rows_per_prefetch == 0 { @prefetch(pairs[at..].first_items(rows_per_prefetch)) }
    @add_matched(pair, edit text)
  }
}

// The later trees come in no order, so each would be a wait for memory.
inline fn Table.prefetch(self, pairs: [Pair]) {
  for pair in pairs { @surveys.later.prefetch(pair.later) }
  for pair in pairs { @surveys.later.prefetch_id(pair.later) }
}

inline fn Table.add_matched(self, pair: Pair, edit text: TableText) {
  spec row = Row { status: :matched, earlier: Int(pair.earlier), later: Int(pair.later) }
  claim text.written() == (old text).written() + line(@surveys, @comparison.fit.alignment, row)

  (earlier, later) = (@surveys.earlier, @surveys.later)
  (earlier_id, later_id) = (earlier.id(pair.earlier), later.id(pair.later))
  text.make_room_for_row(earlier_id.size + later_id.size)
  text.add("matched,")
  @add_id(earlier_id, edit text)
  @add_id(later_id, edit text)
  text.add_meters(rounded(earlier.positions[pair.earlier].x), ',')
  text.add_meters(rounded(earlier.positions[pair.earlier].y), ',')
  text.add_meters(rounded(@surveys.gap_squared(@comparison.fit.alignment, pair).sqrt()), ',')
  (before, after) = (earlier.heights[pair.earlier], later.heights[pair.later])
  text.add_meters(before, ',')
  text.add_meters(after, ',')
  text.add_meters(after - before, '\n')
}

fn Table.fates(self, year: Year) -> [Fate] {
  if year is :earlier { @comparison.earlier.fates } else { @comparison.later.fates }
}

fn Table.add_unmatched(self, status: Status, year: Year, wanted: Fate, edit text: TableText) {
  claim text.written()
    == (old text).written() + @lines(lone_rows(status, year, @fates(year), wanted))

  fates = @fates(year)
  for tree, fate in fates {
    invariant text.written()
      == (old text).written() + @lines(lone_rows(status, year, fates[..tree], wanted))

    if fate == wanted { @add_lone_tree(status, year, tree, edit text) }
  }
}

fn Table.add_lone_tree(self, status: Status, year: Year, tree: Size, edit text: TableText) {
  spec row = lone_row(status, year, tree)
  claim text.written() == (old text).written() + line(@surveys, @comparison.fit.alignment, row)

  (survey, alignment) = match year {
    :earlier => (@surveys.earlier, Alignment.unmoved())
    :later => (@surveys.later, @comparison.fit.alignment)
  }

  position = alignment.apply(survey.positions[tree])
  text.make_room_for_row(survey.id(tree).size)
  text.add(status.name)
  text.add(if year is :earlier { "," } else { ",," })
  @add_id(survey.id(tree), edit text)
  if year is :earlier { text.add(",") }
  text.add_meters(rounded(position.x), ',')
  text.add_meters(rounded(position.y), ',')
  text.add(if year is :earlier { "," } else { ",," })
  text.add_meters(survey.heights[tree], ',')
  text.add(if year is :earlier { ",\n" } else { "\n" })
}

inline fn Table.add_id(self, id: Str, edit text: TableText) {
  proved require if @has_plain_ids { is_plain(id) }
  claim text.written() == (old text).written() + table_text.text_cell(id) + ","

  if @has_plain_ids or needs_no_quotes(id) { text.add(id) } else { text.add_any_text(id) }
  text.add(",")
}

type Degrees = Decimal(3)

// A turn about the origin would come with a huge shift in map coordinates such as UTM, so this
// describes it as a turn about the later survey's center.
fn movement(later: Survey, alignment: Alignment) -> Text {
  center = geometry.center(later.positions) else return "The later survey has no trees."
  turn =
    Degrees.from_float(alignment.radians().to_degrees(), :half_even) else panic("a turn is small")
  shift = alignment.apply(center) - center
  "Turned the later survey {turn} degrees about {shown(center)}, and shifted it by {shown(shift)}."
}

fn shown(point: Point) -> Text { "({rounded(point.x)}, {rounded(point.y)})" }

fn totals(earlier: Side, later: Side) -> Text {
  outside = earlier.count(:outside) + later.count(:outside)
  "{earlier.count(:matched)} matched, {earlier.count(:missing)} fallen, "
    + "{later.count(:missing)} appeared, {outside} outside the shared area."
}

fn verdict(contest: Contest, winner: Winner) -> Text {
  by_triangles = match contest.triangles {
    some(fit) => "triangles matched {fit.pairs.size}"
    none => "triangles found none"
  }

  counts = "{by_triangles}, and the grid {contest.grid.pairs.size}"
  match winner.search {
    :pivots => "Used the pivots' fit: pivots matched {winner.fit.pairs.size}, {counts}."
    :triangles => "Used the triangles' fit: {counts}."
    :grid if contest.triangles is none => "Kept the grid search's fit: {by_triangles}."
    :grid => "Kept the grid search's fit: {counts}."
  }
}

pub fn summary(surveys: Surveys, contest: Contest, comparison: Comparison) -> Text {
  """
    {verdict(contest, contest.winner(surveys))}
    {movement(surveys.later, comparison.fit.alignment)}
    {totals(comparison.earlier, comparison.later)}
    """
}
