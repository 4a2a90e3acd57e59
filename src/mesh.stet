// The triangles that each corner makes with two of the corners nearest to it.
import masks
import ./cells { Cells }
import ./geometry { Point }
import ./neighbors { each_nearest }
import ./point_index { PointIndex }

// The corners go counterclockwise, so a triangle doesn't match its mirror image.
pub data Triangle { corners: [Point; 3] }

pub inline fn Triangle.new(a: Point, b: Point, c: Point) -> Triangle {
  (others, second) = ([b, c], Int((b - a).cross(c - a) < 0.0))
  Triangle { corners: [a, others[second], others[1 - second]] }
}

pub inline fn Triangle.side(self, from: Int) -> F64 {
  (@corners[(from + 1) % 3] - @corners[from]).length()
}

pub fn Triangle.starting_at(self, first: Int) -> Triangle {
  Triangle { corners: [@corners[first], @corners[(first + 1) % 3], @corners[(first + 2) % 3]] }
}

const neighbors_per_corner = 5
const searched = neighbors_per_corner + 1  // A corner finds itself too.

// A corner's neighbors, nearest first, and then `nobody`.
type Neighbors = [u32; 8]
const nobody: u32 = 0xffff_ffff

// The triangles aren't stored. Each belongs to the first corner that makes it.
pub type Mesh {
  pub readonly corners: List<Point>,
  pub readonly nearby_order: List<u32>,  // the corners, with neighbors close together
  neighbors: List<Neighbors>,
  owned: List<u64>,  // for each corner, bit 8a + b stands for its neighbors of ranks a and b
}

const corners_per_job = 1024

pub fn Mesh.new(take corners: List<Point>) -> Mesh {
  cells = Cells(corners)
  neighbors = find_neighbors(corners, cells)
  var owned = List.filled(corners.size, u64(0))
  owned.parallel_chunks(
    corners_per_job,
    (start, edit part) => find_owned(neighbors, start, edit part),
  )
  Mesh { corners, nearby_order: cells.indexes, neighbors, owned }
}

fn find_neighbors(corners: [Point], cells: Cells) -> List<Neighbors> {
  var by_slot = List.filled(corners.size, [nobody; 8])
  by_slot.parallel_chunks(corners_per_job, (start, edit part) => {
    each_nearest(cells, start, start + part.size, searched, (slot, nearest) => {
      var is_clear = true
      for count in 1..=searched { is_clear &= nearest.sets_apart(count) }
      if is_clear {
        for rank in 1..searched {
          part[slot - start][rank - 1] = cells.indexes[nearest.slot(rank)]
        }
      }
    })
  })

  var neighbors = List.filled(corners.size, [nobody; 8])
  for slot, corner in cells.indexes { neighbors[corner] = by_slot[slot] }
  if neighbors.any(found => found[0] == nobody) { break_ties(corners, edit neighbors) }
  neighbors
}

// The k-d tree's order decides a tie.
fn break_ties(corners: [Point], edit neighbors: [Neighbors]) {
  index = PointIndex(corners)
  neighbors.parallel_chunks(corners_per_job, (start, edit part) => {
    for at, edit found in part {
      if found[0] != nobody { continue }
      corner = corners[start + at]
      for rank, other in index.nearest(corner, searched).filter(other => corners[other] != corner) {
        found[rank] = u32(other)
      }
    }
  })
}

simd fn find_owned(neighbors: [Neighbors], start: Size, edit owned: [u64]) {
  for at, edit bits in owned {
    corner = u32(start + at)
    mine = neighbors[corner]
    var all: u64 = 0, taken: u64 = 0
    for rank in 0..searched {
      if mine[rank] == nobody { break }
      all |= ((u64(1) << rank) - 1) << (8 * rank)

      // An earlier corner makes the triangle too if it has both of the others as neighbors.
      theirs = neighbors[mine[rank]]
      var common: u32 = 0, has_me: u32 = 0
      for lane in 0..8 {
        var is_common = false
        for other in 0..searched { is_common |= mine[lane] == theirs[other] }
        common |= if is_common { u32(1) << lane } else { 0 }
        has_me |= u32(theirs[lane] == corner)
      }

      row = u64(common *% has_me *% u32(mine[rank] < corner))
      taken |= (row << (8 * rank)) | (as_column(row) << rank)
    }

    bits = all & ~taken
  }
}

// Moves bit n to bit 8n, for n up to 6.
inline fn as_column(row: u64) -> u64 {
  ((row & 0x7f) *% 0x0000_0408_1020_4081) & 0x0101_0101_0101_0101
}

fn Mesh.count_at(self, corner: Size) -> Int { @owned[corner].count_ones() }

pub inline fn Mesh.each_at(self, corner: Size, visit: fn(Triangle)) {
  var left = @owned[corner]
  while left != 0 {
    bit = masks.first_set_bit(left)
    (a, b, c) = (u32(corner), @neighbors[corner][bit >> 3], @neighbors[corner][bit & 7])
    (low, high) = (min(a, min(b, c)), max(a, max(b, c)))
    visit(Triangle(@corners[low], @corners[a ^ b ^ c ^ low ^ high], @corners[high]))
    left = masks.clear_first_set_bit(left)
  }
}

// Returns up to `limit` triangles, evenly spaced through the order of their corners.
pub fn Mesh.sample(self, limit: Size) -> List<Triangle> {
  total = @owned.sum(bits => bits.count_ones())
  count = min(total, limit)
  var chosen = List<Triangle>(), passed = 0, wanted = 0
  for corner in 0..@corners.size {
    if wanted >= passed + @count_at(corner) {
      passed += @count_at(corner)
      continue
    }

    @each_at(corner, triangle => {
      if passed == wanted {
        chosen.push(triangle)
        wanted = chosen.size * total / count
      }

      passed += 1
    })
  }

  chosen
}

pub fn Mesh.all(self) -> List<Triangle> { @sample(@corners.size * 64) }
