// What the table says, as a specification. report.stet is proved to print exactly this.
import ./comparison { Comparison, Fate }
import ./fit { Surveys }
import ./geometry { Alignment, Point, distance_squared }
import ./legacy { Pair }
import ./survey { Survey, to_centimeter }
import ./table_text { number_cell, text_cell }

pub type Status = matched | fallen | appeared | outside

// A row is about a tree of either survey, or one of each, by its index there.
pub spec data Row { status: Status, earlier: Int?, later: Int? }

pub spec fn table_csv(surveys: Surveys, comparison: Comparison) -> [u8] {
  "status,earlier_id,later_id,x,y,distance,earlier_height,later_height,height_change\n"
    + lines(surveys, comparison.fit.alignment, all_rows(comparison))
}

pub spec fn all_rows(comparison: Comparison) -> List<Row> {
  matched_rows(comparison.fit.pairs) + unmatched_rows(comparison)
}

pub spec fn matched_rows(pairs: [Pair]) -> List<Row> {
  pairs.map(pair => Row { status: :matched, earlier: Int(pair.earlier), later: Int(pair.later) })
}

pub spec fn unmatched_rows(comparison: Comparison) -> List<Row> {
  lone_rows(:fallen, :earlier, comparison.earlier.fates, :missing)
    + lone_rows(:appeared, :later, comparison.later.fates, :missing)
    + lone_rows(:outside, :earlier, comparison.earlier.fates, :outside)
    + lone_rows(:outside, :later, comparison.later.fates, :outside)
}

pub type Year = earlier | later

// A row for each of one survey's trees that has this fate, in their order.
pub spec fn lone_rows(status: Status, year: Year, fates: [Fate], wanted: Fate) -> List<Row> {
  fate = fates.last() else return []
  tree = fates.size - 1
  before = lone_rows(status, year, fates[..tree], wanted)
  if fate == wanted { before + [lone_row(status, year, tree)] } else { before }
}

pub spec fn lone_row(status: Status, year: Year, tree: Int) -> Row {
  match year {
    :earlier => Row { status, earlier: tree, later: none }
    :later => Row { status, earlier: none, later: tree }
  }
}

pub spec fn lines(surveys: Surveys, alignment: Alignment, rows: [Row]) -> [u8] {
  rows.flat_map(row => line(surveys, alignment, row))
}

// Positions are on the earlier map, and a change is the later height less the earlier.
pub spec fn line(surveys: Surveys, alignment: Alignment, row: Row) -> [u8] {
  opaque

  (earlier, later) = (surveys.earlier, surveys.later)
  match (row.earlier, row.later) {
    (some(a), some(b)) if earlier.has(a) and later.has(b) => {
      gap = distance_squared(earlier.positions[a], alignment.apply(later.positions[b])).sqrt()
      (before, after) = (earlier.heights[a].units, later.heights[b].units)
      row.status.name
        + ","
        + id_cell(earlier, a)
        + ","
        + id_cell(later, b)
        + ","
        + position_cells(earlier.positions[a])
        + ","
        + length_cell(gap)
        + ","
        + number_cell(before)
        + ","
        + number_cell(after)
        + ","
        + number_cell(after - before)
        + "\n"
    }
    (some(a), none) if earlier.has(a) => {
      row.status.name
        + ","
        + id_cell(earlier, a)
        + ",,"
        + position_cells(Alignment.unmoved().apply(earlier.positions[a]))
        + ",,"
        + number_cell(earlier.heights[a].units)
        + ",,\n"
    }
    (none, some(b)) if later.has(b) => {
      row.status.name
        + ",,"
        + id_cell(later, b)
        + ","
        + position_cells(alignment.apply(later.positions[b]))
        + ",,,"
        + number_cell(later.heights[b].units)
        + ",\n"
    }
    else => []
  }
}

pub spec fn id_cell(survey: Survey, tree: Int) -> [u8] { text_cell(survey.ids.bytes_of(tree)) }

spec fn position_cells(position: Point) -> [u8] {
  length_cell(position.x) + "," + length_cell(position.y)
}

pub spec fn length_cell(meters: F64) -> [u8] {
  rounded = to_centimeter(meters) else return []
  number_cell(rounded.units)
}
