// Draws surveys of awkward shapes, for generated tests. One slight turn and shift fits all of their
// shared trees, and no two trees stand within 4 m, so there's only one right table.
import random
import sim
import vectors { vec2 }
import ./cells { Bounds, Cells }
import ./forest { Forest }
import ./geometry { Alignment, Point }
import ./survey { Meters, Survey, Tree }

// What one survey maps of the forest.
data View { ground: List<Bounds>, shortest: Meters = 0, has_heights: Bool = true }

fn View.has(self, tree: Tree) -> Bool {
  tree.height >= @shortest
    and @ground.any(part => part.low.max(tree.position).min(part.high) == tree.position)
}

fn View.record(self, tree: Tree) -> Tree {
  if @has_heights { tree } else { Tree { ..tree, height: 0 } }
}

pub type Layout { forest: List<Bounds>, one: View, other: View }

fn rectangle(west: Int, south: Int, width: Int, depth: Int) -> Bounds {
  Bounds { low: vec2(F64(west), F64(south)), high: vec2(F64(west + width), F64(south + depth)) }
}

fn any_of(low: Int, high: Int) -> Int { low + Sim.below(high - low + 1) }

// Two to four plots, of a quarter of a hectare to a whole one, that are kilometers apart.
pub fn any_plots() -> Layout {
  spacing = any_of(1000, 6000)
  ground = List.filled_by(any_of(2, 4), at => {
    width = any_of(50, 100)
    rectangle(at * spacing, any_of(0, spacing), width, width)
  })

  Layout { forest: ground, one: View { ground }, other: View { ground } }
}

// A long flight, and a survey that shares a strip of it, a belt or all of it. That one may also
// lack the short trees, or the heights.
pub fn any_partial_view() -> Layout {
  (length, width) = (any_of(2000, 3000), any_of(10, 25))
  flight = rectangle(0, 0, length, 70)
  (strip, belt) = (rectangle(0, 70 - width, length, 70), rectangle(0, 30, length, width))
  shortest = Meters(any_of(44, 48))
  other = sim.one_of([
    View { ground: [strip] },
    View { ground: [belt] },
    View { ground: [flight], shortest },
    View { ground: [flight], has_heights: false },
    View { ground: [belt], has_heights: false },
    View { ground: [flight], shortest, has_heights: false },
  ])

  against_flight(length, other)
}

// Two flights that share a strip of this size.
pub fn shared_strip(length: Int, width: Int) -> Layout {
  against_flight(length, View { ground: [rectangle(0, 70 - width, length, 70)] })
}

fn against_flight(length: Int, other: View) -> Layout {
  flight = View { ground: [rectangle(0, 0, length, 70)] }
  Layout { forest: [rectangle(0, 0, length, 140)], one: flight, other }
}

// Scatters about 100 trees to the hectare.
fn scattered(ground: [Bounds], edit rng: random.Rng) -> List<Tree> {
  var places = List<Point>()
  for part in ground {
    size = part.high - part.low
    for _ in 0..((size.x * size.y / 72.0).floor().to_int() else panic("a forest is small")) {
      places.push(part.low + vec2(rng.float() * size.x, rng.float() * size.y))
    }
  }

  cells = Cells(places)
  var trees = List<Tree>()
  for number, position in places {
    if cells.in_circle(position, 4.0).any(slot => cells.indexes[slot] < number) { continue }
    trees.push(Tree { id: "{number}", position, height: Meters.units(rng.between(1800, 5000)) })
  }

  trees
}

// Either view may come first. One tree in 25 falls, one in 25 is new, and the others' tops wander
// up to half a meter each way.
pub fn Layout.surveyed(self, seed: Int, max_shift: F64 = 5.0) -> Forest {
  var rng = random.new(seed), earlier = List<Tree>(), later = List<Tree>()
  (first, second) = if rng.chance(0.5) { (@one, @other) } else { (@other, @one) }
  truth = Alignment((rng.float() - 0.5).to_radians(), any_offset(max_shift, edit rng))
  for number, tree in scattered(@forest, edit rng) {
    if first.has(tree) and number % 25 != 0 { earlier.push(first.record(tree)) }
    if second.has(tree) and number % 25 != 1 {
      position = truth.inverse().apply(tree.position + any_offset(0.5, edit rng))
      height = tree.height + Meters.units(rng.below(100))
      later.push(second.record(Tree { id: tree.id, position, height }))
    }
  }

  rng.shuffle(edit later)
  Forest { earlier: Survey.of(earlier), later: Survey.of(later), truth }
}

fn any_offset(most: F64, edit rng: random.Rng) -> Point {
  vec2(rng.float() - 0.5, rng.float() - 0.5).scale(2.0 * most)
}
