// Small surveys that several files of tests share.
import csv
import vectors { vec2 }
import /src/geometry { Point }
import /src/survey { Meters, Survey, Tree }

// Up to 33 trees, which stand in the same irregular places whatever their heights.
pub fn with_heights(prefix: Str, heights: [Meters]) -> Survey {
  places = irregular_places()
  Survey.of(List.filled_by(heights.size, at => {
    Tree { id: "{prefix}{at}", position: places[at], height: heights[at] }
  }))
}

const irregular: Str = embed "../../cases/irregular-places.csv"

pub fn irregular_places() -> List<Point> {
  csv.decode<Place>(irregular, ',').map(place => vec2(place.x, place.y))
}

data Place { x: F64, y: F64 }

Place is csv.Csv

pub fn whole_meters(count: Size, height: fn(Int) -> Int) -> List<Meters> {
  List.filled_by(count, at => Meters.units(100 * height(at)))
}
