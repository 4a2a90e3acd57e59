// Draws surveys of awkward shapes, for generated tests. One slight turn and shift fits all of their
// shared trees, and no two trees stand within 4 m, so there's only one right table.
import random
import sim
import vectors { vec2 }
import ./cells { Cells }
import ./forest { Fieldwork, Forest, Plot, View, random_offset }
import ./geometry { Alignment, Point }
import ./survey { Meters, Tree }

pub type Layout { forest: List<Plot>, one: View, other: View }

fn any_of(low: Int, high: Int) -> Int { low + Sim.below(high - low + 1) }

// Two to four plots, of a quarter of a hectare to a whole one, that are kilometers apart.
pub fn any_plots() -> Layout {
  spacing = any_of(1000, 6000)
  ground = List.filled_by(any_of(2, 4), at => {
    width = F64(any_of(50, 100))
    Plot { west: F64(at * spacing), south: F64(any_of(0, spacing)), width }
  })

  Layout { forest: ground, one: View { ground }, other: View { ground } }
}

// A long flight, and a survey that shares a strip of it, a belt or all of it. That one may also
// lack the short trees, or the heights.
pub fn any_partial_view() -> Layout {
  (length, width) = (any_of(2000, 3000), any_of(10, 25))
  flight = band(length, south: 0, depth: 70)
  (strip, belt) =
    (band(length, south: 70 - width, depth: 70), band(length, south: 30, depth: width))
  shortest = Meters(any_of(44, 48))
  other = sim.one_of([
    View { ground: [strip] },
    View { ground: [belt] },
    View { ground: [flight], shortest },
    View { ground: [flight], has_heights: false },
    View { ground: [belt], has_heights: false },
    View { ground: [flight], shortest, has_heights: false },
  ])

  against_flight(length, other)
}

// Two flights that share a strip of this size.
pub fn shared_strip(length: Int, width: Int) -> Layout {
  against_flight(length, View { ground: [band(length, south: 70 - width, depth: 70)] })
}

fn against_flight(length: Int, other: View) -> Layout {
  flight = View { ground: [band(length, south: 0, depth: 70)] }
  Layout { forest: [band(length, south: 0, depth: 140)], one: flight, other }
}

fn band(length: Int, south: Int, depth: Int) -> Plot {
  Plot { south: F64(south), width: F64(length), depth: F64(depth) }
}

// Scatters about 100 trees to the hectare.
fn spaced_trees(ground: [Plot], edit rng: random.Rng) -> List<Tree> {
  var places = List<Point>()
  for plot in ground {
    size = plot.size()
    for _ in 0..((size.x * size.y / 72.0).floor().to_int() else panic("a forest is small")) {
      places.push(vec2(plot.west + rng.float() * size.x, plot.south + rng.float() * size.y))
    }
  }

  cells = Cells(places)
  var trees = List<Tree>()
  for number, position in places {
    if cells.in_circle(position, 4.0).any(slot => cells.indexes[slot] < number) { continue }
    trees.push(Tree { id: "{number}", position, height: Meters.units(rng.between(1800, 5000)) })
  }

  trees
}

// Either view may come first.
pub fn Layout.surveyed(self, seed: Int, max_shift: F64 = 5.0) -> Forest {
  var rng = random.new(seed)
  (first, second) = if rng.chance(0.5) { (@one, @other) } else { (@other, @one) }
  truth = Alignment((rng.float() - 0.5).to_radians(), random_offset(max_shift, edit rng))
  var fieldwork = Fieldwork { first, second, truth, wander: 0.5 }
  for number, tree in spaced_trees(@forest, edit rng) { fieldwork.visit(number, tree, edit rng) }
  fieldwork.finish(edit rng)
}
