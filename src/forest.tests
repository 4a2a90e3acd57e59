// Makes up two surveys of one forest, for tests that need to know the right answer. A tree has the
// same id in both.
import random
import sim
import vectors { vec2 }
import ./fit { Surveys }
import ./geometry { Alignment, Point }
import ./survey { Meters, Survey, Tree }

// A rectangle, in meters from the forest's southwest corner. It's square unless it has a depth.
pub data Plot { west: F64 = 0.0, south: F64 = 0.0, width: F64 = 200.0, depth: F64? = none }

pub fn Plot.size(self) -> Point { vec2(@width, @depth else @width) }

fn Plot.has(self, point: Point) -> Bool {
  @west <= point.x < @west + @size().x and @south <= point.y < @south + @size().y
}

fn Plot.extent(self) -> F64 { max(@west + @size().x, @south + @size().y) }

// What one survey maps of the forest.
pub data View { ground: List<Plot>, shortest: Meters = 0, has_heights: Bool = true }

fn View.has(self, tree: Tree) -> Bool {
  tree.height >= @shortest and @ground.any(plot => plot.has(tree.position))
}

fn View.record(self, tree: Tree) -> Tree {
  if @has_heights { tree } else { Tree { ..tree, height: 0 } }
}

pub data Forest { earlier: Survey, later: Survey, truth: Alignment }

// Two surveys as they're being made. `truth` lays the later map on the earlier.
pub data Fieldwork {
  first: View,
  second: View,
  truth: Alignment,
  wander: F64,
  earlier: List<Tree> = [],
  later: List<Tree> = [],
}

// One tree in 25 falls, one in 25 is new, and the others' tops move by up to `wander` each way and
// grow by up to a meter.
pub fn Fieldwork.visit(edit self, number: Int, tree: Tree, edit rng: random.Rng) {
  if @first.has(tree) and number % 25 != 0 { @earlier.push(@first.record(tree)) }

  moved = Tree { ..tree, position: tree.position + random_offset(@wander, edit rng) }
  if @second.has(moved) and number % 25 != 1 {
    position = @truth.inverse().apply(moved.position)
    height = tree.height + Meters.units(rng.below(100))
    @later.push(@second.record(Tree { id: tree.id, position, height }))
  }
}

// The later survey lists its trees in no order.
pub fn Fieldwork.finish(take self, edit rng: random.Rng) -> Forest {
  rng.shuffle(edit @later)
  Forest { earlier: Survey.of(@earlier), later: Survey.of(@later), truth: @truth }
}

pub fn random_offset(most: F64, edit rng: random.Rng) -> Point {
  vec2(rng.float() - 0.5, rng.float() - 0.5).scale(2.0 * most)
}

// An ordinary forest, with a plot for each survey.
pub data Plan {
  earlier: Plot = Plot {},
  later: Plot = Plot {},
  degrees: F64 = 1.3,
  shift: Point = vec2(2.4, -1.7),
  wander: F64 = 0.5,
  per_hectare: F64 = 100.0,
  is_planted: Bool = false,  // in square rows, and not at random
}

// A plot whose later survey is turned about its center, as the grid's trials are, and then shifted.
pub fn Plan.about_center(width: F64, degrees: F64, shift: Point) -> Plan {
  (plot, center) = (Plot { width }, vec2(width, width).scale(0.5))
  truth = Alignment.taking(center - shift, center, degrees.to_radians())
  Plan { earlier: plot, later: plot, degrees, shift: truth.shift }
}

pub fn Forest.new(seed: Int, plan: Plan) -> Forest {
  var rng = random.new(seed)
  var fieldwork = Fieldwork {
    first: View { ground: [plan.earlier] },
    second: View { ground: [plan.later] },
    truth: Alignment(plan.degrees.to_radians(), plan.shift),
    wander: plan.wander,
  }

  width = max(plan.earlier.extent(), plan.later.extent())
  count =
    (width * width / (10_000.0 / plan.per_hectare)).floor().to_int() else panic("a plot is small")
  for number in 0..count {
    place = if plan.is_planted { planted_at(number, count) } else { vec2(rng.float(), rng.float()) }
    height = Meters.units(rng.between(2000, 5000))
    fieldwork.visit(number, Tree { id: "{number}", position: place.scale(width), height }, edit rng)
  }

  fieldwork.finish(edit rng)
}

// Returns a place in the unit square, which is filled row by row.
fn planted_at(number: Int, count: Int) -> Point {
  per_row = (count - 1).isqrt() + 1
  vec2(F64(number % per_row) + 0.5, F64(number / per_row) + 0.5).scale(1.0 / F64(per_row))
}

pub fn Forest.surveys(self) -> Surveys {
  Surveys { earlier: @earlier, later: @later, max_distance: 2.0 }
}

// Returns how many meters from its true place the alignment puts a point of the later map.
pub fn Forest.error_at(self, point: Point, alignment: Alignment) -> F64 {
  (alignment.apply(point) - @truth.apply(point)).length()
}

// A forest whose later survey has exactly this many trees, for code that splits its work by count.
pub fn forest_of_size(count: Size, plan: Plan = Plan {}) -> Forest {
  plot = Plot { width: (106.0 * F64(count)).sqrt() }
  forest = Forest(count, Plan { ..plan, earlier: plot, later: plot })
  Forest { ..forest, later: Survey.of(forest.later.trees()[..count]) }
}

// Trees of one height, which stand at these places.
pub fn trees_at(places: [Point]) -> Survey {
  Survey.of(List.filled_by(places.size, at => Tree {
    id: "{at}",
    position: places[at],
    height: 30,
  }))
}

// Rounds the positions to multiples of `step`, so that distances tie and trees may coincide.
pub fn snapped(survey: Survey, step: F64) -> Survey {
  Survey.of(survey.trees().map(tree => {
    Tree { ..tree, position: tree.position.map(meters => (meters / step).round() * step) }
  }))
}

// A forest of up to this width, in a generated test. It may be far from the origin, have its
// positions rounded, or have trees that are far from the others.
pub fn any_forest(seed: Int, max_width: Int) -> Forest {
  earlier = Plot { width: F64(max_width - Sim.below(max_width)) }
  later = Plot {
    west: sim.one_of([0.0, 0.0, 15.0]),
    width: earlier.width * sim.one_of([1.0, 1.0, 0.8]),
  }

  plan = Plan {
    earlier,
    later,
    degrees: sim.one_of([0.0, 0.5, -0.75, 1.3, 90.0]),
    shift: vec2(F64(Sim.below(5)), -1.5),
  }

  forest = Forest(seed, plan)

  origin = sim.one_of([vec2(0.0, 0.0), vec2(809_000.0, 9_712_000.0), vec2(-9e8, 9e8)])
  (step, strays) = (sim.one_of([0.01, 0.01, 1.0, 4.0]), sim.one_of([0, 0, 0, 2]))
  [first, second] = [forest.earlier.trees(), forest.later.trees()].map(trees => {
    moved = List.filled_by(trees.size, at => {
      away = if at < strays { vec2(5000.0, -70_000.0) } else { vec2(0.0, 0.0) }
      Tree { ..trees[at], position: trees[at].position + origin + away }
    })

    snapped(Survey.of(moved), step)
  }) else panic("there are two surveys")

  Forest { ..forest, earlier: first, later: second }
}
