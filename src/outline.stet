// The ground that a survey says it saw, and the CSV that it's read from.
import csv
import vectors { vec2 }
import ./contact { find_contact }
import ./geometry { Point }
import ./spot { Spot }
import ./survey { is_on_map }

pub type Kind = area | hole

// A polygon in its survey's own coordinates. The last corner joins the first.
pub data Shape { kind: Kind, corners: List<Point> }

pub data Outline { shapes: List<Shape> }

pub data Outlines { earlier: Outline? = none, later: Outline? = none }

pub type BadOutline =
  | bad_header
  | blank_name(line: Int)
  | unknown_kind(line: Int)
  | bad_position(line: Int)
  | both_kinds(line: Int, shape: Text)
  | too_few_corners(shape: Text)
  | touches_itself(shape: Text, first_line: Int, second_line: Int)
  | no_area

pub BadOutline is Shown {
  fn text(self) -> LogLine {
    match self {
      :bad_header => "the first line has to name the columns shape, kind, x and y"
      :blank_name(line) => "line {line}: the shape's name is blank"
      :unknown_kind(line) => "line {line}: the kind has to be area or hole"
      :bad_position(line) => "line {line}: {survey.Problem.bad_position.message}"
      :both_kinds(line, shape) => "line {line}: shape {shape} is both an area and a hole"
      :too_few_corners(shape) => "shape {shape} has fewer than three corners"
      :touches_itself(shape, first, second) =>
        "shape {shape} has edges that cross or touch, which begin at lines {first} and {second}"
      :no_area => "the outline has no area"
    }
  }
}

data Row { shape: Text, kind: Text, x: F64, y: F64 }

Row is csv.Csv

type Corner { position: Point, line: Int }

// A shape as it's being read.
type Draft { kind: Kind, corners: List<Corner> = [] }

fn Draft.finish(take self, name: Str) -> Shape {
  @corners.dedup_by(corner => Spot(corner.position))
  var spots = @corners.map(corner => Spot(corner.position))
  if spots.first() == spots.last() { _ = spots.pop() }
  if spots.size < 3 { fail BadOutline.too_few_corners(name) }
  if find_contact(spots) is some(contact) {
    fail BadOutline.touches_itself(
      name,
      @corners[contact.first].line,
      @corners[contact.second].line,
    )
  }

  Shape { kind: @kind, corners: @corners[..spots.size].map(corner => corner.position) }
}

pub fn parse(text: Str) -> Outline {
  var reader = survey.reader_of<Row>(text) else fail BadOutline.bad_header
  var drafts = Map<Text, Draft>()
  while reader.next() {
    row = reader.decode<Row>(csv.RecordOptions { trim_cells: true })
    corner = Corner { position: vec2(row.x, row.y), line: reader.line }
    if row.shape.is_blank() { fail BadOutline.blank_name(corner.line) }
    kind = Kind.from_name(row.kind) else fail BadOutline.unknown_kind(corner.line)
    if not is_on_map(corner.position) { fail BadOutline.bad_position(corner.line) }

    edit draft = drafts.get_or_insert(row.shape, Draft { kind })
    if draft.kind != kind { fail BadOutline.both_kinds(corner.line, row.shape) }
    draft.corners.push(corner)
  }

  var shapes = List<Shape>()
  for name, draft in take drafts { shapes.push(draft.finish(name)) }
  if not shapes.any(shape => shape.kind is :area) { fail BadOutline.no_area }
  Outline { shapes }
}
