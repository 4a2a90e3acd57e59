// Small surveys that several files of tests share.
import csv
import vectors { vec2 }
import server/scenarios { CommandResult }
import /src/geometry { Point }
import /src/survey { Meters, Survey, Tree }
import ./outcomes { expect_table }

// Up to 33 trees, which stand in the same irregular places whatever their heights.
pub fn with_heights(prefix: Str, heights: [Meters]) -> Survey {
  places = irregular_places()
  Survey.of(List.filled_by(heights.size, at => {
    Tree { id: "{prefix}{at}", position: places[at], height: heights[at] }
  }))
}

const irregular: Str = embed "../../cases/irregular-places.csv"

pub fn irregular_places() -> List<Point> {
  csv.decode<Place>(irregular, ',').map(place => vec2(place.x, place.y))
}

data Place { x: F64, y: F64 }

Place is csv.Csv

pub fn whole_meters(count: Size, height: fn(Int) -> Int) -> List<Meters> {
  List.filled_by(count, at => Meters.units(100 * height(at)))
}

// Ten trees as rows for `Inputs.of_rows`. They grow 0.30 m, and stand still or are mapped askew.
pub const ten_earlier = """
  a1,4,5,41.2 a2,28,3,35 a3,33,27,47.5 a4,3,31,38.4 a5,14,12,33.1
  a6,37,14,29.4 a7,9,21,44.3 a8,18,36,31.7 a9,36,37,27.6 a10,17,4,36.8
  """

pub const ten_later = """
  b1,4,5,41.5 b2,28,3,35.3 b3,33,27,47.8 b4,3,31,38.7 b5,14,12,33.4
  b6,37,14,29.7 b7,9,21,44.6 b8,18,36,32 b9,36,37,27.9 b10,17,4,37.1
  """

pub const ten_turned = """
  b1,495,204,41.5 b2,497,228,35.3 b3,473,233,47.8 b4,469,203,38.7 b5,488,214,33.4
  b6,486,237,29.7 b7,479,209,44.6 b8,464,218,32 b9,463,236,27.9 b10,496,217,37.1
  """

// The table of those trees.
pub const ten_matched = """
  matched,a1,b1,4.00,5.00,0.00,41.20,41.50,0.30
  matched,a2,b2,28.00,3.00,0.00,35.00,35.30,0.30
  matched,a3,b3,33.00,27.00,0.00,47.50,47.80,0.30
  matched,a4,b4,3.00,31.00,0.00,38.40,38.70,0.30
  matched,a5,b5,14.00,12.00,0.00,33.10,33.40,0.30
  matched,a6,b6,37.00,14.00,0.00,29.40,29.70,0.30
  matched,a7,b7,9.00,21.00,0.00,44.30,44.60,0.30
  matched,a8,b8,18.00,36.00,0.00,31.70,32.00,0.30
  matched,a9,b9,36.00,37.00,0.00,27.60,27.90,0.30
  matched,a10,b10,17.00,4.00,0.00,36.80,37.10,0.30
  """

// Expects that table, followed by these rows, which are set apart by spaces.
pub fn expect_ten_matches_and(outcome: CommandResult, rows: Str) {
  expect_table(outcome, "{ten_matched} {rows}".words().map(row => copy row))
}

// An outline around them.
pub const square_plot = "plot,area,0,0 plot,area,40,0 plot,area,40,40 plot,area,0,40"

// The same trees, and two more.
pub const twelve_earlier = "{ten_earlier} a11,22,22,29.8 a12,26,13,34.6"
pub const twelve_later = "{ten_later} b11,22,22,30.1 b12,26,13,34.9"
pub const twelve_turned = "{ten_turned} b11,478,222,30.1 b12,487,226,34.9"

pub const twelve_matched: List<Text> = """
  {ten_matched}
  matched,a11,b11,22.00,22.00,0.00,29.80,30.10,0.30
  matched,a12,b12,26.00,13.00,0.00,34.60,34.90,0.30
  """.words()
  .map(row => copy row)
