// Finds the turn about one place that lays the most trees on those of another survey. It takes no
// steps, so it can't miss a turn that fits, however far from that place the trees stand.
import ./cells { Bounds, Cells }
import ./geometry { Alignment, Distance, Point }

pub const slight_turn = F64(5).to_radians()

// A hit is a tree that the alignment lays within range of one of the others.
pub data Swing { alignment: Alignment, hits: Int }

// Turns `start` by up to `max_radians` each way, leaving `pivot` where it puts it. Of the turns
// with the most hits, it takes the nearest.
pub fn best_swing(
  trees: [Point],
  others: Cells,
  range: Distance,
  start: Alignment,
  pivot: Point,
  max_radians: F64,
) -> Swing {
  center = start.apply(pivot)
  var crossings = List<Crossing>()
  for tree, position in trees {
    place = start.apply(position)
    spoke = place - center
    others.each_near(Bounds.around(place, spoke.length() * max_radians + range), slot => {
      if turns_in_range(spoke, others.points[slot] - center, range, max_radians)
          is some((low, high)) {
        crossings.push(Crossing { radians: low, tree, change: 1 })
        crossings.push(Crossing { radians: high, tree, change: -1 })
      }
    })
  }

  (radians, hits) = busiest_turn(crossings, trees.size)
  if radians == 0.0 { return Swing { alignment: start, hits } }
  Swing { alignment: Alignment.taking(pivot, center, start.radians() + radians), hits }
}

// At this turn, a tree comes into range of another, or goes out of it.
type Crossing { radians: F64, tree: Size, change: Int }

// Returns the least and the greatest turn that bring the ends of two spokes within range.
inline fn turns_in_range(
  spoke: Point,
  other: Point,
  range: Distance,
  max_radians: F64,
) -> (F64, F64)? {
  (radius, other_radius) = (spoke.length(), other.length())
  spare = range * range - (radius - other_radius).powi(2)
  if spare < 0.0 { return none }

  // By the law of cosines. Ends that are this near the center are in range at any turn.
  widest = 4.0 * radius * other_radius
  if spare >= widest { return (-max_radians, max_radians) }
  leeway = 2.0 * (spare / widest).sqrt().asin()
  apart = spoke.cross(other).atan2(spoke.dot(other))
  (low, high) = (max(apart - leeway, -max_radians), min(apart + leeway, max_radians))
  if low < high { (low, high) } else { none }
}

// Returns the turn with the most hits, and how many. It's 0, or else midway between two crossings.
fn busiest_turn(take crossings: List<Crossing>, tree_count: Size) -> (F64, Int) {
  crossings.sort_by(crossing => crossing.radians)
  var in_range = List.filled(tree_count, 0), hits = 0, best = 0.0, most = 0
  for at in 1..crossings.size {
    (crossing, end) = (crossings[at - 1], crossings[at].radians)
    edit count = in_range[crossing.tree]
    hits += Int(count + crossing.change > 0) - Int(count > 0)
    count += crossing.change
    if crossing.radians == end { continue }

    radians = if crossing.radians <= 0.0 <= end { 0.0 } else { 0.5 * (crossing.radians + end) }
    if (-hits, radians.abs()) < (-most, best.abs()) { (best, most) = (radians, hits) }
  }

  (best, most)
}
