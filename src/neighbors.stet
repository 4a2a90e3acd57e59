// Finds each point's nearest neighbors, for eight points at a time.
import ./cells { Bounds, Cells }

pub const ranks = 7
const lanes = 8

// The points that are nearest to one point, nearest first, counting itself. Each key is a squared
// distance whose last bits hold a slot, so the order is in doubt where two are nearly equal. Ranks
// that weren't filled hold the distance that was searched.
pub type Nearest { keys: [F64; ranks], slot_mask: u64 }

pub inline fn Nearest.slot(self, rank: Size) -> Size { Size(@keys[rank].bits() & @slot_mask) }

// The point of this rank is at least this far away, squared.
pub inline fn Nearest.squared_floor(self, rank: Size) -> F64 {
  F64.from_bits(@keys[rank].bits() & ~@slot_mask)
}

// Says whether the first `count` points are certainly closer than every other.
pub inline fn Nearest.sets_apart(self, count: Size) -> Bool {
  count == 0 or @squared_floor(count - 1) < @squared_floor(count)
}

const first_radius_in_cells = 2.0
const max_doublings = 4

// Visits the slots from `start` up to `end`. The search widens a few times for a point that has
// fewer than `wanted` points near it.
pub inline fn each_nearest(
  cells: Cells,
  start: Size,
  end: Size,
  wanted: Size,
  visit: fn(Size, Nearest),
) {
  require 0 < wanted < ranks

  slot_mask = (u64(1) << u64(cells.points.size).bit_width()) - 1
  var first = start, keys = [[0.0; lanes]; ranks], wider = copy keys
  while first < end {
    group = Group.starting(cells, first, end)
    search(cells, group, first_radius_in_cells * cells.side(), slot_mask, edit keys)
    for lane in 0..group.size {
      var nearest = Nearest { keys: [0.0; ranks], slot_mask }
      for rank in 0..ranks { nearest.keys[rank] = keys[rank][lane] }
      var doublings = 0
      while nearest.keys[wanted - 1] == nearest.keys[wanted] and doublings < max_doublings {
        doublings += 1
        radius = F64(1 << doublings) * first_radius_in_cells * cells.side()
        search(
          cells,
          Group.starting(cells, first + lane, first + lane + 1),
          radius,
          slot_mask,
          edit wider,
        )
        for rank in 0..ranks { nearest.keys[rank] = wider[rank][0] }
      }

      visit(first + lane, nearest)
    }

    first += group.size
  }
}

// Points in consecutive slots that are close enough to share a search.
type Group { first: Size, size: Size, bounds: Bounds }

const max_group_cells = 24.0

fn Group.starting(cells: Cells, first: Size, end: Size) -> Group {
  var low = cells.points[first], high = low, size: Size = 1
  for point in cells.points[first + 1..min(first + lanes, end)] {
    apart = (point - cells.points[first]).abs()
    if apart.x > max_group_cells * cells.side() or apart.y > 2.0 * cells.side() { break }
    (low, high, size) = (low.min(point), high.max(point), size + 1)
  }

  Group { first, size, bounds: Bounds { low, high } }
}

simd fn search(
  cells: Cells,
  group: Group,
  radius: F64,
  slot_mask: u64,
  edit found: [[F64; lanes]; ranks],
) {
  var xs = [0.0; lanes], ys = [0.0; lanes]
  for lane in 0..lanes {
    point = cells.points[group.first + min(lane, group.size - 1)]
    (xs[lane], ys[lane]) = (point.x, point.y)
  }

  var keys = [[F64.from_bits((radius * radius).bits() & ~slot_mask); lanes]; ranks]
  bounds = Bounds {
    low: Bounds.around(group.bounds.low, radius).low,
    high: Bounds.around(group.bounds.high, radius).high,
  }

  cells.each_near(bounds, slot => {
    other = cells.points[slot]
    var key = [0.0; lanes]
    for lane in 0..lanes {
      (dx, dy) = (other.x - xs[lane], other.y - ys[lane])
      key[lane] = F64.from_bits(((dx * dx + dy * dy).bits() & ~slot_mask) | u64(slot))
    }

    for rank in 0..ranks {
      for lane in 0..lanes {
        (held, offered) = (keys[rank][lane], key[lane])
        keys[rank][lane] = if held < offered { held } else { offered }
        key[lane] = if held > offered { held } else { offered }
      }
    }
  })

  for rank in 0..ranks {
    for lane in 0..lanes { found[rank][lane] = keys[rank][lane] }
  }
}
