// Nearly exact ceilings on the pairs of a small rectangle of shifts, from one pass over the trees.
// A later tree that has an earlier one in range is paired, unless another wants the same tree. So
// only the few that compete have to be paired for each shift.
import parallel
import vectors { vec2 }
import ./cells { Bounds }
import ./fit { Surveys }
import ./geometry { Alignment, Point, distance_squared }
import ./halo { chord }
import ./pairing { Pairing }
import ./tally { Tally, batch_size }

// The most shifts along each side of the rectangle.
pub const closeup_side = 16
pub type Step = Int where 0 <= it < closeup_side

// A row of bits for each shift north, with a bit for each shift east.
type Shifts = [u32; closeup_side]

// A later tree, with the shifts at which it may compete with another.
type Competitor { slot: u32, shifts: [u16; closeup_side] }

// What one job found out about its share of the later trees.
type Part { in_range: [[u32; 32]; closeup_side], competitors: List<Competitor> }

pub type Closeup { parts: List<Part> }

const trees_per_job = 4096

// Covers `first`, and its shifts by up to `east` and `north` meters.
pub fn Closeup.new(surveys: Surveys, first: Alignment, east: Step, north: Step) -> Closeup {
  count = surveys.later.size()
  parts = parallel.filled_by(count.ceil_div(trees_per_job), job => {
    start = job * trees_per_job
    examine(surveys, first, vec2(F64(east), F64(north)), start, min(start + trees_per_job, count))
  })

  Closeup { parts }
}

// Counts the later trees that may have an earlier one in range.
fn Closeup.in_range(self, east: Step, north: Step) -> Int {
  @parts.sum(part => part.in_range[north][east])
}

// Returns a ceiling on the pairs of `alignment`, which is that shift of the first. It stops
// lowering the ceiling once that's under `bar`.
pub fn Closeup.ceiling(
  self,
  surveys: Surveys,
  alignment: Alignment,
  east: Step,
  north: Step,
  bar: Int,
) -> Int {
  var ceiling = @in_range(east, north)
  if ceiling < bar { return ceiling }

  var pairing = Pairing(surveys), slots = [u32(0); trees_per_job]
  for part in @parts {
    if ceiling < bar { break }
    var count = 0
    for competitor in part.competitors {
      slots[count] = competitor.slot
      count += Int((competitor.shifts[north] >> east) & 1)
    }

    for slot in slots[..count] {
      ceiling -= Int(not pairing.add_tree(surveys, alignment, slot))
    }
  }

  ceiling
}

// A tree with this many others near enough to compete is assumed always to do so.
const max_rivals = 8

simd fn examine(surveys: Surveys, first: Alignment, extent: Point, start: Size, end: Size) -> Part {
  (earlier, later) = (surveys.earlier.stand.cells, surveys.later.stand)

  // This allows for the F32s, and for the rounding of positions that are far from the origin.
  range = surveys.max_distance * 1.000_002 + 0.000_05
  var tally = Tally.new<closeup_side>(), batch = [[u32(0); closeup_side]; batch_size]
  var competitors = List<Competitor>(), rivals = [vec2(0.0, 0.0); max_rivals]
  for slot in start..end {
    tree = later.cells.points[slot]
    var rival_count = 0
    if F64(later.clearances[slot]) <= 2.0 * range {
      later.cells.each_near(Bounds.around(tree, 2.0 * range), other => {
        if rival_count < max_rivals {
          rivals[rival_count] = later.cells.points[other]
          is_near = distance_squared(later.cells.points[other], tree) <= 4.0 * range * range
          rival_count += Int(is_near & (other != slot))
        }
      })

      for edit rival in rivals[..rival_count] { rival = first.apply(rival) }
    }

    at = first.apply(tree)
    bounds = Bounds {
      low: Bounds.around(at, range).low,
      high: Bounds.around(at + extent, range).high,
    }

    var reached = [u32(0); closeup_side], shared = [u32(0); closeup_side]
    earlier.each_near(bounds, near => {
      own = shifts_reaching(earlier.points[near] - at, F32(range))
      for row in 0..closeup_side { reached[row] |= own[row] }
      for rival in rivals[..rival_count] {
        theirs = shifts_reaching(earlier.points[near] - rival, F32(range))
        for row in 0..closeup_side { shared[row] |= own[row] & theirs[row] }
      }
    })

    if rival_count > 0 {
      var shifts = [u16(0); closeup_side], any: u16 = 0
      for row in 0..closeup_side {
        shifts[row] = u16.wrap(if rival_count == max_rivals { reached[row] } else { shared[row] })
        any |= shifts[row]
      }

      if any != 0 { competitors.push(Competitor { slot: u32(slot), shifts }) }
    }

    place = (slot - start) % batch_size
    for row in 0..closeup_side { batch[place][row] = reached[row] }
    if place == batch_size - 1 or slot == end - 1 {
      for unused in place + 1..batch_size { batch[unused] = [0; closeup_side] }
      tally.add(batch)
    }
  }

  Part { in_range: tally.counts(), competitors }
}

inline fn shifts_reaching(offset: Point, range: F32) -> Shifts {
  (x, y) = (F32(offset.x), F32(offset.y))
  var shifts = [u32(0); closeup_side]
  for row in 0..closeup_side { shifts[row] = chord(x, F32(row) - y, range, 0.0) }
  shifts
}
