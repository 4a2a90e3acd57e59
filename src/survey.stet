// One year's map of treetops, and the CSV that it's read from.
part quick_csv

import csv
import parallel
import vectors { vec2 }
import ./geometry { Point, max_meters }
import ./stand { Stand }

// Heights are kept to the centimeter, so a printed change is exactly what the printed heights give.
pub type Meters = Decimal(2)
pub type Height = Meters where 0 <= it <= 1_000_000_000

// Rounds as `Meters.from_float` does, which is only needed for a number that's near a tie.
pub inline fn to_centimeter(meters: F64) -> Meters? {
  scaled = meters * 100.0
  nearest = scaled.round_half_even()
  is_clear = (scaled - nearest).abs() < 0.499_99 - 1e-15 * scaled.abs()
  if is_clear { Meters.units(try nearest.to_int()) } else { Meters.from_float(meters, :half_even) }
}

pub data Tree { id: Text, position: Point, height: Height }

// The trees in their file's order, with a list for each column.
pub type Survey {
  pub readonly positions: List<Point>,
  pub readonly heights: List<Height>,
  pub readonly ids: Ids,
  pub readonly stand: Stand,
}
  claim @heights.size == @positions.size
  claim @stand.cells.is_made_from(@positions)

// The ids share one text.
pub type Ids { pub readonly joined: Text = "", ends: List<Size> = [] }

pub spec fn Ids.bytes_of(self, tree: Int) -> [u8] {
  (start, end) = (@ends.get(tree - 1) else 0, @ends.get(tree) else 0)
  if start <= end <= @joined.size { @joined.bytes[start..end] } else { [] }
}

pub inline fn Ids.at(self, tree: Size) -> Str {
  claim result == @bytes_of(tree)

  start = if tree == 0 { 0 } else { @ends[tree - 1] }
  @joined[start..@ends[tree]]
}

// A survey as it's being read.
type Columns { positions: List<Point> = [], heights: List<Height> = [], ids: Ids = Ids {} }
  claim @heights.size == @positions.size

fn Columns.add(edit self, id: Str, position: Point, height: Height) {
  @ids.joined.add(id)
  @ids.ends.push(@ids.joined.size)
  @positions.push(position)
  @heights.push(height)
}

fn Columns.into_survey(take self) -> Survey {
  stand = Stand(@positions, @heights)
  Survey(self, stand)
}

fn Survey.new(take columns: Columns, take stand: Stand) -> Survey {
  proved require stand.cells.is_made_from(columns.positions)

  Columns { positions, heights, ids } = take columns
  Survey { positions, heights, ids, stand }
}

pub fn Survey.of(trees: [Tree]) -> Survey {
  var columns = Columns {}
  for tree in trees { columns.add(tree.id, tree.position, tree.height) }
  columns.into_survey()
}

pub fn Survey.size(self) -> Size { @positions.size }

pub spec fn Survey.has(self, tree: Int) -> Bool { 0 <= tree < @size() }

pub inline fn Survey.id(self, tree: Size) -> Str { @ids.at(tree) }

pub inline fn Survey.prefetch(self, tree: Size) {
  @positions.prefetch(tree)
  @heights.prefetch(tree)
  @ids.ends.prefetch(tree)
}

// This reads what `prefetch` fetches.
pub inline fn Survey.prefetch_id(self, tree: Size) {
  @ids.joined.bytes.prefetch(@ids.ends[tree] - 1)
}

pub fn Survey.trees(self) -> List<Tree> {
  List.filled_by(@size(), at => Tree {
    id: @id(at),
    position: @positions[at],
    height: @heights[at],
  })
}

pub table Problem | message: LogLine {
  blank_id        | "the id is blank"
  repeated_id     | "another tree has the same id"
  bad_position    | "x and y have to be within 1,000,000,000 meters of 0"
  bad_height      | "the height has to be from 0 to 1,000,000,000 meters"
}

pub data BadTree { line: Int, problem: Problem }

pub BadTree is Shown {
  fn text(self) -> LogLine { "line {@line}: {@problem.message}" }
}

pub data BadHeader {}

pub BadHeader is Shown {
  fn text(self) -> LogLine { "the first line has to name the columns id, x, y and height" }
}

data Row { id: Text, x: F64, y: F64, height: F64 }

Row is csv.Csv

pub fn is_on_map(point: Point) -> Bool {
  point.x.abs() <= max_meters and point.y.abs() <= max_meters
}

fn Row.tree(self) -> Tree {
  if @id.is_blank() { fail Problem.blank_id }
  if not is_on_map(vec2(@x, @y)) { fail Problem.bad_position }
  rounded = Meters.from_float(@height, :half_even) else fail Problem.bad_height
  height = Height.of(rounded) else fail Problem.bad_height
  Tree { id: @id, position: vec2(@x, @y), height }
}

// Returns a reader that's past the header, or none if that lacks one of T's columns.
pub fn reader_of<T: csv.Csv>(text: Str) -> csv.Reader? {
  var reader = csv.named_reader(text, ',')
  reader.rename_columns(name => name.trim().lower_ascii())
  if csv.column_names<T>().all(name => reader.names.has(name)) { reader } else { none }
}

fn survey_reader(text: Str) -> csv.Reader { reader_of<Row>(text) else fail BadHeader {} }

pub fn parse(text: Str) -> Survey {
  var reader = survey_reader(text), columns = Columns {}, ids = Set<Text>()
  while reader.next() {
    row = reader.decode<Row>(csv.RecordOptions { trim_cells: true })
    tree = row.tree() catch problem { fail BadTree { line: reader.line, problem } }
    if ids.has(tree.id) { fail BadTree { line: reader.line, problem: :repeated_id } }
    ids.add(tree.id)
    columns.add(tree.id, tree.position, tree.height)
  }

  columns.into_survey()
}
