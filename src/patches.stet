// The trees that are nearest to an anchor, in patches that double in size.
import ./cells { Cells }
import ./geometry { Point, distance_squared }

pub const first_patch_size = 16

// Trees are ranked by their distance from the anchor, and then by their file's order.
pub inline fn rank(trees: Cells, anchor: Point, slot: Size) -> (F64, u32) {
  (distance_squared(trees.points[slot], anchor), trees.indexes[slot])
}

// There are 128 rings to each doubling of the squared distance.
const rings = 4096
const ring_shift = 45

// Orders the slots so that each patch is a prefix, and the nearest tree outside it comes next. Only
// the rings that a patch ends in are sorted. The rest stay in the cells' order, which keeps
// neighbors together.
pub simd fn outward(trees: Cells, anchor: Point) -> List<u32> {
  first_ring = Int((trees.side() * trees.side()).bits() >> ring_shift)
  ring_of = trees.points.map(tree => {
    ring = Int(distance_squared(tree, anchor).bits() >> ring_shift) - first_ring
    u16(ring.clamp(0, rings - 1))
  })

  var counts = [u32(0); rings]
  for ring in ring_of { counts[ring] += 1 }

  // A band is one ring that a patch ends in, or all the rings between two of those.
  var band_of = [u8(0); rings]
  var starts: List<Size> = [0]
  var passed: Size = 0
  var patch_size = first_patch_size
  for ring, count in counts {
    end = passed + count
    if end > patch_size { starts.push(passed) }
    band_of[ring] = u8(starts.size - 1)
    if end > patch_size { starts.push(end) }
    while end > patch_size { patch_size *= 2 }
    passed = end
  }

  var order = List.filled(ring_of.size, u32(0)), next = copy starts
  for slot, ring in ring_of {
    edit at = next[band_of[ring]]
    order[at] = u32(slot)
    at += 1
  }

  for band in 1..starts.size by 2 {
    order[starts[band]..starts[band + 1]].sort_by(slot => rank(trees, anchor, slot))
  }

  order
}
