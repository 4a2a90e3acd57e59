// A bitmap of the ground near a survey's trees, with a bit for each square meter. A clear bit means
// that no place in its square is within range of a tree. A set bit promises nothing.
import vectors { vec2 }
import ./cells { Cells }
import ./geometry { Distance, Point }

// A window is this many rows of this many squares.
pub const window_rows = 24
pub const window_columns = 32
pub type Window = [u32; window_rows]

// The map is cut into strips that are one word wide, so a window is two runs of words. The strips
// lie end to end, and wrap around if the map is mostly empty.
pub type Halo {
  origin: Point,
  last: Point,  // beyond this, from the origin, is as empty as it is there
  stride: u32,
  mask: u32,
  words: List<u32>,
}

// Past this range nearly every bit would be set, so all of them are.
const max_range = 12.0
const blank_border = 48.0
const max_words_per_tree = 8

pub fn Halo.new(trees: Cells, range: Distance) -> Halo {
  origin = trees.bounds.low - vec2(blank_border, blank_border)
  last = trees.bounds.high - origin + vec2(max_range + 2.0, max_range + 2.0)
  if range > max_range {
    return Halo { origin, last, stride: 0, mask: 0, words: List.filled(window_rows + 1, ~u32(0)) }
  }

  (rows, strips) = (whole(last.y) + window_rows + 1, whole(last.x) / window_columns + 2)
  room = 1 << min(u64(max_words_per_tree * trees.points.size + 1024).bit_width(), 32)

  // A stride of the golden ratio keeps neighboring strips far apart as they wrap.
  (size, stride) = if rows * strips <= room {
    (rows * strips, rows)
  } else {
    (room, (room * 618 / 1000) | 1)
  }

  var halo = Halo {
    origin,
    last,
    stride: u32.wrap(stride),
    mask: u32.wrap(room - 1),
    words: List.filled(size + window_rows, 0),
  }

  halo.draw(trees.points, F32(range + slack))

  // What ran past the end belongs at the start, and a window may run past the end too.
  if size == room {
    for at in 0..window_rows {
      halo.words[at] |= halo.words[size + at]
      halo.words[size + at] = halo.words[at]
    }
  }

  halo
}

// This is far more than any rounding, even in an F32.
const slack = 0.001

inline fn whole(meters: F64) -> Int { meters.to_int_clamped(0, 1 << 32) }

inline fn Halo.word_at(self, strip: u32, row: u32) -> Size {
  Size((strip *% @stride +% row) & @mask)
}

const rows_at_once = 8

simd fn Halo.draw(edit self, trees: [Point], range: F32) {
  reach = F64(range)
  for tree in trees {
    at = tree - @origin
    for row in whole(at.y - reach)..=whole(at.y + reach) by rows_at_once {
      for strip in whole(at.x - reach) / window_columns..=whole(at.x + reach) / window_columns {
        (x, y) = (F32(at.x - F64(strip * window_columns)), F32(at.y - F64(row)))
        first = @word_at(u32.wrap(strip), u32.wrap(row))
        edit words = @words[first..first + rows_at_once]
        for lane in 0..rows_at_once {
          gap = (F32(lane) + 0.5 - y).abs() - 0.5
          words[lane] |= chord(x - 0.5, if gap > 0.0 { gap } else { 0.0 }, range, 0.5)
        }
      }
    }
  }
}

// Takes the chord of a circle around (`x`, 0) that's `gap` from its center, and lengthens each end
// by `extra`. Returns a bit for each whole number from 0 to 31 on it, leaving out its far end.
pub inline fn chord(x: F32, gap: F32, radius: F32, extra: F32) -> u32 {
  squared = radius * radius - gap * gap
  half = squared.abs().sqrt() + extra
  bits = bits_from(x - half) & ~bits_from(x + half)
  if squared >= 0.0 { bits } else { 0 }
}

inline fn bits_from(x: F32) -> u32 {
  first = u32(x.ceil().to_int_clamped(0, 32))
  if first < 32 { ~u32(0) <<% Int(first & 31) } else { 0 }
}

// The square that a point is in, as the first of a window.
pub data Corner { word: u32, column: u32 }

pub inline fn Halo.corner(self, point: Point) -> Corner {
  (x, y) = (pixel(point.x - @origin.x, @last.x), pixel(point.y - @origin.y, @last.y))
  Corner { word: (x >> 5) *% @stride +% y, column: x & 31 }
}

// Adding 2^52 leaves a whole number in a float's last bits, in a way that suits vectors.
inline fn pixel(meters: F64, last: F64) -> u32 {
  positive = if meters > 0.5 { meters } else { 0.5 }
  inside = if positive < last { positive } else { last }
  u32.wrap((inside - 0.5 + 4_503_599_627_370_496.0).bits())
}

pub inline fn Halo.has(self, corner: Corner) -> Bool {
  (@words[corner.word & @mask] >> Int(corner.column & 31)) & 1 != 0
}

// Returns the bits for a corner's place, shifted east and north by each whole number of meters.
pub inline fn Halo.window(self, corner: Corner) -> Window {
  (west_at, east_at) = (Size(corner.word & @mask), Size((corner.word +% @stride) & @mask))
  (west, east) = (@words[west_at..west_at + window_rows], @words[east_at..east_at + window_rows])
  column = Int(corner.column & 31)
  var window = [u32(0); window_rows]
  for row in 0..window_rows {
    window[row] = (west[row] >> column) | (east[row] <<% 1 <<% (31 - column))
  }

  window
}
