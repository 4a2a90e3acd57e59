// Finds the points that are near a place, by sorting them into square cells of about one point
// each.
import math { pi }
import vectors { vec2 }
import ./geometry { Alignment, Point, distance_squared }

// A slot is a place in `points`, where neighbors are close together. The rows of cells lie end to
// end in a table, and wrap around it if a map is mostly empty, so distant cells may share an entry.
pub type Cells {
  pub readonly points: List<Point>,
  pub readonly indexes: List<u32>,  // where each slot's point was in the given list
  pub readonly bounds: Bounds,
  layout: Layout,
  starts: List<u32>,  // each entry's first slot, and then the number of slots
}

pub data Bounds { low: Point, high: Point }

pub fn Bounds.around(center: Point, radius: F64) -> Bounds {
  // The extra keeps rounding from hiding a point that's exactly `radius` away.
  reach = vec2(radius, radius).scale(1.000_001)
  Bounds { low: center - reach, high: center + reach }
}

pub fn Bounds.within(self, other: Bounds) -> Bounds {
  Bounds { low: @low.max(other.low), high: @high.min(other.high) }
}

pub fn Bounds.farthest_from(self, point: Point) -> F64 {
  (point - @low).max(@high - point).length()
}

// Returns how far apart two alignments put any place in the bounds. They differ most at a corner.
pub fn Bounds.max_gap(self, one: Alignment, other: Alignment) -> F64 {
  var widest = 0.0
  for corner in [@low, @high, vec2(@low.x, @high.y), vec2(@high.x, @low.y)] {
    widest = max(widest, (one.apply(corner) - other.apply(corner)).length())
  }

  widest
}

fn Bounds.of(points: [Point]) -> Bounds {
  var low = points.first() else vec2(0.0, 0.0), high = low
  for point in points {
    if point.x < low.x { low.x = point.x }
    if point.y < low.y { low.y = point.y }
    if point.x > high.x { high.x = point.x }
    if point.y > high.y { high.y = point.y }
  }

  Bounds { low, high }
}

type Line = Int where 0 <= it < 1 << 40
type Stride = Int where 1 <= it <= max_stride

type Layout {
  origin: Point,
  side: F64,
  per_meter: F64,
  last_column: Line,
  last_row: Line,
  stride: Stride,
  entries: Size,  // a power of two
}

const min_side = 0.01
const max_stride = 1 << 20

fn Layout.new(bounds: Bounds, wanted_side: F64, count: Size) -> Layout {
  side = max(wanted_side, min_side)
  extent = (bounds.high - bounds.low).scale(1.0 / side)
  (some(last_column), some(last_row)) =
    (extent.x.to_int(), extent.y.to_int()) else panic("a survey's positions are finite")

  // An odd stride that isn't near a power of two spreads a slanting line of points over the table.
  entries = 1 << u64(count + count / 8).bit_width()
  wrapping = (entries.isqrt() * 14 / 11) | 1
  fits = last_column < entries / (last_row + 1) and last_column < max_stride
  stride = if fits { last_column + 1 } else { min(last_column + 1, wrapping) }
  Layout { origin: bounds.low, side, per_meter: 1.0 / side, last_column, last_row, stride, entries }
}

inline fn Layout.column(self, x: F64) -> Line {
  ((x - @origin.x) * @per_meter).to_int_clamped(0, @last_column)
}

inline fn Layout.row(self, y: F64) -> Line {
  ((y - @origin.y) * @per_meter).to_int_clamped(0, @last_row)
}

inline fn Layout.entry(self, point: Point) -> Size {
  (@row(point.y) * @stride + @column(point.x)) & (@entries - 1)
}

fn Layout.counts(self, points: [Point]) -> List<u32> {
  var counts = List.filled(@entries + 1, u32(0))
  for point in points { counts[@entry(point)] += 1 }
  counts
}

// In an even forest, a tree's cell holds two trees on average, counting itself.
const max_crowding = 4

// Each slot has the given point that its index names.
pub spec fn Cells.is_made_from(self, points: [Point]) -> Bool {
  @points.size == @indexes.size and every slot, index in @indexes {
    index < points.size and identical(@points[slot], points[index])
  }
}

pub fn Cells.new(points: [Point]) -> Cells {
  claim result.is_made_from(points)

  bounds = Bounds.of(points)
  extent = bounds.high - bounds.low
  count = F64(max(points.size, 1))
  even_side = max((extent.x * extent.y / count).sqrt(), max(extent.x, extent.y) / count)
  var layout = Layout(bounds, even_side, points.size), starts = layout.counts(points)
  if starts.sum(sharing => F64(sharing) * F64(sharing)) > F64(max_crowding) * count {
    layout = Layout(bounds, min(even_side, typical_spacing(points)), points.size)
    starts = layout.counts(points)
  }

  var total: u32 = 0
  for edit start in starts {
    total += start
    start = total
  }

  var indexes = List.filled(points.size, u32(0))
  for index, point in reverse points {
    edit start = starts[layout.entry(point)]
    start -= 1
    indexes[start] = u32(index)
  }

  Cells { points: indexes.map(index => points[index]), indexes, bounds, layout, starts }
}

const spacing_samples = 9
const spacing_neighbors = 16

// Measures the spacing around a few points, for a map with outliers, clusters or a transect.
fn typical_spacing(points: [Point]) -> F64 {
  require points.size > 0

  spacings = List.filled_by(spacing_samples, sample => {
    center = points[sample * points.size / spacing_samples]
    var nearest = [F64.infinity(); spacing_neighbors]
    for point in points {
      squared = distance_squared(point, center)
      if 0.0 < squared < nearest[spacing_neighbors - 1] {
        nearest[spacing_neighbors - 1] = squared
        nearest.sort_by(other => other)
      }
    }

    (pi * nearest[spacing_neighbors - 1] / F64(spacing_neighbors)).sqrt()
  })

  spacings.sorted_by(spacing => spacing)[spacing_samples / 2]
}

pub fn Cells.side(self) -> F64 { @layout.side }

// Visits the slot of each point inside `bounds` once, and some others.
pub inline fn Cells.each_near(self, bounds: Bounds, visit: fn(Size)) {
  (column, row) = (@layout.column(bounds.low.x), @layout.row(bounds.low.y))
  (stride, entries) = (@layout.stride, @layout.entries)
  var width = @layout.column(bounds.high.x) - column + 1
  var rows = @layout.row(bounds.high.y) - row + 1

  // Rows that would overlap in the table are visited as one.
  span = (rows - 1) * stride + width
  if width > stride or span > entries { (width, rows) = (min(span, entries), 1) }

  for at in row..row + rows {
    first = (at * stride + column) & (entries - 1)
    end = first + width
    for slot in Size(@starts[first])..Size(@starts[min(end, entries)]) { visit(slot) }
    if end > entries {
      for slot in 0..Size(@starts[end - entries]) { visit(slot) }
    }
  }
}

// Returns the slots of the points that are at most `radius` from `center`.
pub fn Cells.in_circle(self, center: Point, radius: F64) -> List<Size> {
  var found = List<Size>()
  @each_near(Bounds.around(center, radius), slot => {
    if distance_squared(@points[slot], center) <= radius * radius { found.push(slot) }
  })

  found
}

const crowding_samples = 63

// Says whether most of a sample of the points have at least this many others within `radius`.
pub fn Cells.is_crowded(self, radius: F64, others: Size) -> Bool {
  samples = min(@points.size, crowding_samples)
  var crowded = 0
  for sample in 0..samples {
    center = @points[sample * @points.size / samples]
    crowded += Int(@in_circle(center, radius).size > others)
  }

  2 * crowded > samples
}
