// Tells an alignment of the same trees from one that fits by luck. A search tries so many that one
// of them always lays a few trees on strangers, and in a dense forest any of them lays half.
import ./cells { Bounds }
import ./fit { Fit, Surveys }
import ./geometry { Alignment, Point, distance_squared }

// A later tree's neighbors are the earlier trees within this many times the allowed distance.
const neighborhood = 4.0

// A hit is a later tree with an earlier one in range. These are the ranges, as shares of the
// allowed distance. The short ones count in a dense forest, and the long one if treetops wander.
const ranges = [1.0, 0.7, 0.5, 0.35, 0.25]

// Trees aren't scattered evenly, so luck is allowed this many times its share of hits.
const unevenness = 1.5

// An alignment is trusted if luck would do as well in fewer than one search in this many.
pub const usual_odds = 100.0

const trees_per_look = 512

// An empty survey has no matches for luck to explain.
pub fn is_fluke(surveys: Surveys, fit: Fit) -> Bool {
  if surveys.earlier.size() == 0 or surveys.later.size() == 0 { return false }
  if not could_be_luck(surveys, fit.alignment) { return false }

  // The grid's steps are coarse, so its pairs may be right though it leaves them far apart.
  from = fit.pairs.map(pair => surveys.later.positions[pair.later])
  to = fit.pairs.map(pair => surveys.earlier.positions[pair.earlier])
  closest = Alignment.between(from, to) else return true
  could_be_luck(surveys, closest)
}

// Looks at more and more of the later trees, until they're enough to rule luck out.
pub fn could_be_luck(surveys: Surveys, alignment: Alignment, odds: F64 = usual_odds) -> Bool {
  var evidence = Evidence { surveys, alignment }
  for trees in surveys.later.stand.cells.points.chunks(trees_per_look) {
    for tree in trees { evidence.add(tree) }
    if evidence.rules_out_luck(odds) { return false }
  }

  true
}

type Evidence {
  surveys: Surveys,
  alignment: Alignment,
  neighbors: Int = 0,
  hits: [Int; 5] = [0; 5],  // for each range
  bounds: Bounds? = none,   // of the hits, on the later map
}

fn Evidence.add(edit self, tree: Point) {
  (earlier, aligned) = (@surveys.earlier.stand.cells, @alignment.apply(tree))
  radius = neighborhood * @surveys.max_distance
  var least = F64.infinity(), neighbors = 0
  earlier.each_near(Bounds.around(aligned, radius), slot => {
    squared = distance_squared(earlier.points[slot], aligned)
    neighbors += Int(squared <= radius * radius)
    least = min(least, squared)
  })

  @neighbors += neighbors
  gap = least.sqrt() / @surveys.max_distance
  if gap > 1.0 { return }

  for at, range in ranges { @hits[at] += Int(gap <= range) }
  so_far = @bounds else Bounds { low: tree, high: tree }
  @bounds = Bounds { low: so_far.low.min(tree), high: so_far.high.max(tree) }
}

fn Evidence.rules_out_luck(self, odds: F64) -> Bool {
  bounds = @bounds else return false
  center = (bounds.low + bounds.high).scale(0.5)
  swing = @alignment.radians().abs() * width(bounds)

  // However far apart the two maps' origins are, one can only be laid on the other in so many ways.
  room = width(@surveys.earlier.stand.cells.bounds) + width(@surveys.later.stand.cells.bounds)
  shift = min((@alignment.apply(center) - center).length(), room)
  for at, range in ranges {
    // By luck, a neighbor is as likely to be in one part of the neighborhood as in another.
    lucky_hits = unevenness * F64(@neighbors) * (range / neighborhood).powi(2)

    // About this many alignments shift and turn the trees no farther. So a slight movement needs
    // fewer hits than one that could have been picked from a whole map.
    step = range * @surveys.max_distance
    rivals = (1.0 + shift / step).powi(2) * (1.0 + swing / step)
    if surprise(F64(@hits[at]), lucky_hits) > (odds * rivals).ln() { return true }
  }

  false
}

fn width(bounds: Bounds) -> F64 { (bounds.high - bounds.low).length() }

// The chance of so many hits is at most e to the minus this, by Chernoff's bound.
fn surprise(hits: F64, expected: F64) -> F64 {
  if hits <= expected { 0.0 } else { hits * (hits / expected).ln() - (hits - expected) }
}
