// What becomes of most later trees under every alignment that's near one, in any patch.
import ./cells { Bounds, Cells }
import ./fit { Surveys }
import ./geometry { Alignment, Point, distance_squared }

// A tree is paired with the earlier tree of this index, has none in range, or could go either way.
pub type Outcome = paired(u32) | alone | open

// Each outcome is stored as an index, or as one of two numbers that are too large for one.
const alone: u32 = 0xffff_fffe
const open: u32 = 0xffff_ffff

// An alignment is near if it puts no tree more than `leeway` from where this one does.
pub type Settled { alignment: Alignment, leeway: F64, outcomes: List<u32> }

// This is more than the rounding of any position.
const slack = 0.000_1
const trees_per_job = 2048

pub fn Settled.new(surveys: Surveys, alignment: Alignment) -> Settled {
  leeway = surveys.max_distance / 20.0
  var outcomes = List.filled(surveys.later.size(), open)
  outcomes.parallel_chunks(trees_per_job, (start, edit part) => {
    for offset, edit outcome in part {
      outcome = settle_by_clearance(surveys, alignment, leeway + slack, start + offset)
    }

    for offset, edit outcome in part {
      if outcome == open {
        outcome = settle(surveys, alignment, leeway + slack, start + offset)
      }
    }
  })

  Settled { alignment, leeway, outcomes }
}

// Two trees are each other's closest if they're less than half as far apart as either is from the
// rest of its survey.
inline fn settle_by_clearance(
  surveys: Surveys,
  alignment: Alignment,
  drift: F64,
  slot: Size,
) -> u32 {
  (earlier, later) = (surveys.earlier.stand, surveys.later.stand)
  at = alignment.apply(later.cells.points[slot])

  // Most partners are well within range, and a smaller search is quicker.
  range = min(0.6 * surveys.max_distance, 0.5 * F64(later.clearances[slot]))
  var outcome = open
  earlier.cells.each_near(Bounds.around(at, range), near => {
    limit = min(range, 0.5 * F64(earlier.clearances[near])) - drift
    is_settled = distance_squared(earlier.cells.points[near], at) < limit * limit.abs()
    outcome &= earlier.cells.indexes[near] | (u32(is_settled) -% 1)
  })

  outcome
}

fn settle(surveys: Surveys, alignment: Alignment, drift: F64, slot: Size) -> u32 {
  (earlier, later) = (surveys.earlier.stand.cells, surveys.later.stand.cells)
  at = alignment.apply(later.points[slot])
  var closest: Size = 0, least = F64.infinity()
  earlier.each_near(Bounds.around(at, surveys.max_distance + drift), near => {
    squared = distance_squared(earlier.points[near], at)
    if squared < least { (closest, least) = (near, squared) }
  })

  gap = least.sqrt()
  if gap > surveys.max_distance + drift { return alone }
  if gap > surveys.max_distance - drift { return open }

  // Each has to be the other's closest, even if they drift apart and another drifts closer.
  on_later_map = alignment.inverse().apply(earlier.points[closest])
  radius = gap + 2.0 * drift
  is_clear = count_near(earlier, at, radius) == 1 and count_near(later, on_later_map, radius) == 1
  if is_clear { earlier.indexes[closest] } else { open }
}

fn count_near(trees: Cells, center: Point, radius: F64) -> Int {
  var count = 0
  trees.each_near(Bounds.around(center, radius), slot => {
    count += Int(distance_squared(trees.points[slot], center) <= radius * radius)
  })

  count
}

pub inline fn Settled.outcome(self, slot: Size) -> Outcome {
  stored = @outcomes[slot]
  if stored < alone { :paired(stored) } else if stored == alone { :alone } else { :open }
}

// Says whether `alignment` is near, for the trees inside `bounds`.
pub fn Settled.holds_for(self, alignment: Alignment, bounds: Bounds) -> Bool {
  bounds.max_gap(alignment, @alignment) <= @leeway
}
