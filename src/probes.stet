// Lays a sample of one survey's triangles on each triangle of the other that has nearly the same
// sides, and counts how many trees around the sample that lays on trees too.
import parallel
import vectors { vec2 }
import sorted/numbers
import ./geometry { Alignment, Distance, Point, center, distance_squared }
import ./halo { Corner, Halo }
import ./heights { scatter }
import ./mesh { Mesh, Triangle }
import ./pairing { closest, nobody }
import ./point_index { PointIndex }
import ./proposal { Proposal }
import ./sieve { Sides, Sieve }
import ./survey { Survey }

// One place where a probe fits. Its height scatter is how much the changes of height of the trees
// that support it differ from one another, in centimeters.
pub data Placement { proposal: Proposal, height_scatter: Int }

// The survey that the probes are laid on.
pub data Target { survey: read Survey, halo: read Halo, mesh: read Mesh }

const max_witnesses = 32

// The trees that are nearest to a probe's anchor, in any order.
type Witnesses {
  anchor: Point,
  xs: [F64; max_witnesses] = [0.0; max_witnesses],
  ys: [F64; max_witnesses] = [0.0; max_witnesses],
  centimeters_tall: [Int; max_witnesses] = [0; max_witnesses],
}

// A triangle, with its corners measured from its center as `Alignment.between` does.
type Shape { triangle: Triangle, sides: Sides, center: Point, spokes: [Point; 3] }

inline fn Shape.new(triangle: Triangle) -> Shape {
  [a, b, c] = triangle.corners
  middle = center(triangle.corners) else panic("it has corners")
  sides = [triangle.side(0), triangle.side(1), triangle.side(2)]
  Shape { triangle, sides, center: middle, spokes: [a - middle, b - middle, c - middle] }
}

// Each probe has three shapes in a row, which start at each of its corners.
pub type Probes {
  pub readonly witness_count: Size,
  witnesses: List<Witnesses>,
  shapes: List<Shape>,
  tolerance: Distance,
}

pub fn Probes.new(from: Survey, sample: [Triangle], tolerance: Distance) -> Probes {
  Probes {
    witness_count: min(from.size(), max_witnesses),
    witnesses: find_witnesses(from, sample.map(probe => probe.corners[0])),
    shapes: List.filled_by(3 * sample.size, at => Shape(sample[at / 3].starting_at(at % 3))),
    tolerance,
  }
}

pub fn Probes.size(self) -> Size { @witnesses.size }

const anchors_per_job = 32

fn find_witnesses(from: Survey, anchors: [Point]) -> List<Witnesses> {
  found = parallel
    .map(anchors.chunks(anchors_per_job).list(), part => {
      part.map(anchor => clear_witnesses(from, anchor))
    })
    .flatten()

  // The k-d tree's order decides a tie.
  index = PointIndex(if found.any(clear => clear is none) { from.positions[..] } else { [] })
  List.filled_by(anchors.size, at => {
    found[at] else Witnesses(from, anchors[at], index.nearest(anchors[at], max_witnesses))
  })
}

// Returns none if the last witness ties with the next tree.
fn clear_witnesses(from: Survey, anchor: Point) -> Witnesses? {
  trees = from.stand.cells
  if from.size() <= max_witnesses {
    return Witnesses(from, anchor, trees.indexes.map(tree => Size(tree)))
  }

  var radius = 4.0 * trees.side(), near = trees.in_circle(anchor, radius)
  while near.size <= max_witnesses {
    radius *= 2.0
    near = trees.in_circle(anchor, radius)
  }

  var squares = near.map(slot => distance_squared(trees.points[slot], anchor))
  numbers.sort_floats(edit squares)
  if squares[max_witnesses - 1] == squares[max_witnesses] { return none }
  near.retain(slot => distance_squared(trees.points[slot], anchor) < squares[max_witnesses])
  Witnesses(from, anchor, near.map(slot => Size(trees.indexes[slot])))
}

fn Witnesses.new(from: Survey, anchor: Point, trees: [Size]) -> Witnesses {
  var witnesses = Witnesses { anchor }
  for at, tree in trees {
    (witnesses.xs[at], witnesses.ys[at]) = (from.positions[tree].x, from.positions[tree].y)
    witnesses.centimeters_tall[at] = from.heights[tree].units
  }

  witnesses
}

type Match { shape: Size, placement: Placement }

const corners_per_job = 256

// Returns every placement that has at least this support, in the order of the probes.
pub fn Probes.placements(self, target: Target, min_support: Int) -> List<Placement> {
  if @shapes.is_empty() { return [] }
  if target.mesh.corners.size < corners_per_job { return @placements_by_shape(target, min_support) }

  sieve = Sieve(@shapes.map(shape => shape.sides), @tolerance)
  var matches = parallel
    .map(target.mesh.nearby_order.chunks(corners_per_job).list(), corners => {
      @matches_at(sieve, target, corners, min_support)
    })
    .flatten()

  // The order of one shape's matches only matters if they'd tie as proposals.
  matches.sort_by(found => found.rank())
  for at in 1..matches.size {
    if matches[at - 1].rank() == matches[at].rank() {
      return @placements_by_shape(target, min_support)
    }
  }

  matches.map(found => found.placement)
}

fn Match.rank(self) -> (Size, Int, F64) {
  proposal = @placement.proposal
  (@shape, proposal.support, proposal.alignment.radians().abs())
}

const corners_at_once = 16

// A probe's shape and a triangle of the target, by their places in their lists.
type Candidate { shape: u32, similar: u32 }

// Each test has a loop of its own, so that its work on one candidate can overlap the next's.
simd fn Probes.matches_at(
  self,
  sieve: Sieve,
  target: Target,
  corners: [u32],
  min_support: Int,
) -> List<Match> {
  var matches = List<Match>(), similars = List<Shape>(), candidates = List<Candidate>()
  for few_corners in corners.chunks(corners_at_once) {
    similars.clear()
    for corner in few_corners {
      target.mesh.each_at(corner, triangle => similars.push(Shape(triangle)))
    }

    candidates.clear()
    for at, similar in similars {
      sieve.each_like(similar.sides, shape => candidates.push(Candidate {
        shape: u32(shape),
        similar: u32(at),
      }))
    }

    keep(edit candidates, pair => @is_similar(@shapes[pair.shape], similars[pair.similar]))
    keep(
      edit candidates,
      pair => not @misses_halo(pair.shape, similars[pair.similar], target.halo, min_support),
    )
    for pair in candidates {
      if @supported(pair.shape, similars[pair.similar].triangle, target.survey, min_support)
          is some(placement) {
        matches.push(Match { shape: pair.shape, placement })
      }
    }
  }

  matches
}

// This is `retain`, without a branch to mispredict.
inline fn keep(edit candidates: List<Candidate>, passes: fn(Candidate) -> Bool) {
  var kept = 0
  for at in 0..candidates.size {
    candidate = candidates[at]
    candidates[kept] = candidate
    kept += Int(passes(candidate))
  }

  candidates.truncate(kept)
}

// Looks each shape up in a k-d tree of the target's triangles, whose order decides a tie.
fn Probes.placements_by_shape(self, target: Target, min_support: Int) -> List<Placement> {
  catalog = target.mesh.all()
  by_sides = PointIndex(catalog.map(triangle => vec2(triangle.side(0), triangle.side(1))))
  parallel
    .filled_by(@shapes.size, shape => {
      sides = @shapes[shape].sides
      by_sides.in_circle(vec2(sides[0], sides[1]), @tolerance).filter_map(at => {
        similar = Shape(catalog[at])
        if not @is_similar(@shapes[shape], similar)
            or @misses_halo(shape, similar, target.halo, min_support) {
          return none
        }

        @supported(shape, similar.triangle, target.survey, min_support)
      })
    })
    .flatten()
}

inline fn Probes.is_similar(self, shape: Shape, other: Shape) -> Bool {
  first_two = vec2(other.sides[0] - shape.sides[0], other.sides[1] - shape.sides[1])
  (first_two.length_squared() <= @tolerance * @tolerance)
    & ((other.sides[2] - shape.sides[2]).abs() <= @tolerance)
}

const witnesses_at_once = 8

// Rules out most wrong alignments, with no trigonometry and no search.
inline fn Probes.misses_halo(
  self,
  number: Size,
  similar: Shape,
  halo: Halo,
  min_support: Int,
) -> Bool {
  (shape, witnesses) = (@shapes[number], @witnesses[number / 3])
  var along = 0.0, across = 0.0
  for corner in 0..3 {
    along += shape.spokes[corner].dot(similar.spokes[corner])
    across += shape.spokes[corner].cross(similar.spokes[corner])
  }

  // A triangle that's next to nothing across gives no reliable turn.
  length = (along * along + across * across).sqrt()
  if length < 1e-100 { return false }

  turn = vec2(along, across).scale(1.0 / length)
  var possible: Int = @witness_count
  for group in 0..@witness_count / witnesses_at_once {
    var words = [u32(0); witnesses_at_once], columns = [u32(0); witnesses_at_once]
    first = group * witnesses_at_once
    (xs, ys) = (
      witnesses.xs[first..first + witnesses_at_once],
      witnesses.ys[first..first + witnesses_at_once],
    )
    for lane in 0..witnesses_at_once {
      corner = halo.corner((vec2(xs[lane], ys[lane]) - shape.center).rotate(turn) + similar.center)
      (words[lane], columns[lane]) = (corner.word, corner.column)
    }

    for lane in 0..witnesses_at_once {
      possible -= Int(not halo.has(Corner { word: words[lane], column: columns[lane] }))
    }

    if possible < min_support { return true }
  }

  false
}

fn Probes.supported(
  self,
  number: Size,
  similar: Triangle,
  onto: Survey,
  min_support: Int,
) -> Placement? {
  (probe, witnesses) = (@shapes[number].triangle, @witnesses[number / 3])
  alignment = Alignment.between(probe.corners, similar.corners) else panic("it has corners")
  var changes = [0; max_witnesses], support = 0
  for witness in 0..@witness_count {
    at = alignment.apply(vec2(witnesses.xs[witness], witnesses.ys[witness]))
    tree = closest(onto.stand.cells, at, @tolerance)
    if tree != nobody {
      changes[support] = onto.heights[tree].units - witnesses.centimeters_tall[witness]
      support += 1
    }

    if support + (@witness_count - 1 - witness) < min_support { return none }
  }

  Placement {
    proposal: Proposal { alignment, anchor: witnesses.anchor, support },
    height_scatter: scatter(changes[..support]),
  }
}
