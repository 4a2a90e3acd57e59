// Finds which of many shapes may have nearly the same sides as a triangle, all at once.
import masks
import ./geometry { Distance }

pub type Sides = [F64; 3]

const words = 16
pub const max_shapes = 64 * words
const bins = 256

// For each of the three sides, and each bin of lengths, the set of shapes that could match it.
pub type Sieve { per_meter: F64, sets: List<[u64; words]> }

pub fn Sieve.new(shapes: [Sides], tolerance: Distance) -> Sieve {
  require 0 < shapes.size <= max_shapes

  // The last bin has all the lengths that are far above the usual.
  usual = shapes.map(sides => sides[0]).sorted_by(side => side)[shapes.size / 2]
  per_meter = 1.0 / max(tolerance / 8.0, 3.0 * usual / F64(bins))
  var sieve = Sieve { per_meter, sets: List.filled(3 * bins, [0; words]) }
  reach = tolerance * 1.000_001
  for shape, sides in shapes {
    for side, length in sides {
      for bin in sieve.bin(length - reach)..=sieve.bin(length + reach) {
        sieve.sets[side * bins + bin][shape / 64] |= u64(1) << (shape % 64)
      }
    }
  }

  sieve
}

inline fn Sieve.bin(self, length: F64) -> Int { (length * @per_meter).to_int_clamped(0, bins - 1) }

// Visits every shape whose sides are each within the tolerance of these, and a few others.
pub inline fn Sieve.each_like(self, sides: Sides, visit: fn(Size)) {
  (a, b, c) = (@bin(sides[0]), bins + @bin(sides[1]), 2 * bins + @bin(sides[2]))
  var passed = [u64(0); words]
  for word in 0..words {
    passed[word] = @sets[a][word] & @sets[b][word] & @sets[c][word]
  }

  var busy_words = u64(masks.bitmask_x16(word => passed[word] != 0))
  while busy_words != 0 {
    word = masks.first_set_bit(busy_words)
    visit(64 * word + masks.first_set_bit(passed[word]))
    passed[word] = masks.clear_first_set_bit(passed[word])
    busy_words ^= u64(passed[word] == 0) << word
  }
}
