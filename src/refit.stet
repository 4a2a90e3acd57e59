// Fits an alignment to the pairs that an earlier one made.
import vectors { vec2 }
import ./fit { Surveys }
import ./geometry { Alignment }
import ./pairing { Pairing }

// Fewer pairs than this would give a worse turn than a proposal's.
pub const min_patch_pairs = 8

// Adds up the pairs just as `Alignment.between` would, without listing them.
pub simd fn refit(pairing: Pairing, surveys: Surveys, min_pairs: Int = 1) -> Alignment? {
  (from, to) = (surveys.later.stand.cells.points[..], surveys.earlier.positions[..])
  var from_sum = vec2(0.0, 0.0), to_sum = vec2(0.0, 0.0), count = 0
  pairing.each_pair((tree, slot) => {
    from_sum += from[slot]
    to_sum += to[tree]
    count += 1
  })

  if count < min_pairs { return none }
  (from_center, to_center) = (from_sum.scale(1.0 / F64(count)), to_sum.scale(1.0 / F64(count)))
  var along = 0.0, across = 0.0
  pairing.each_pair((tree, slot) => {
    (a, b) = (from[slot] - from_center, to[tree] - to_center)
    along += a.dot(b)
    across += a.cross(b)
  })

  Alignment.taking(from_center, to_center, across.atan2(along))
}

// An alignment, and how well it pairs the whole survey.
pub data Refined {
  alignment: Alignment,
  pairs: Int,
  height_mismatch: F64,
  last_move: F64,  // the latest refit moved no tree farther than this
}

pub simd fn Refined.new(
  previous: Alignment,
  alignment: Alignment,
  pairing: Pairing,
  surveys: Surveys,
) -> Refined {
  (earlier, later) = (surveys.earlier.heights[..], surveys.later.heights[..])
  indexes = surveys.later.stand.cells.indexes[..]
  var pairs = 0, height_mismatch = 0.0
  pairing.each_pair((tree, slot) => {
    pairs += 1
    height_mismatch += F64(later[indexes[slot]] - earlier[tree]).abs()
  })

  last_move = surveys.later.stand.cells.bounds.max_gap(previous, alignment)
  Refined { alignment, pairs, height_mismatch, last_move }
}
