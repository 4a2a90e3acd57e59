// Swings a growing alignment about its anchor, to carry it over a gap in the shared trees. A plot
// of a hectare gives the turn to a tenth of a degree, which is 9 m at a plot that's 5 km away.
import ./fit { Surveys }
import ./geometry { Alignment, Point }
import ./growth { Growth }
import ./heights { scatter }
import ./pairing { closest, nobody }
import ./swing { best_swing, slight_turn }

// How far off the turn of a growing alignment could be.
pub type Doubt {
  radians: F64,
  extent: F64,  // no shared tree is farther than this from the anchor
}

pub fn Doubt.new(surveys: Surveys, growth: Growth) -> Doubt {
  (earlier, later) = (surveys.earlier.stand.cells.bounds, surveys.later.stand.cells.bounds)
  (alignment, anchor) = (growth.alignment, growth.anchor)
  Doubt {
    radians: turn_doubt(surveys, alignment, anchor, growth.nearest(growth.size)),
    extent: min(later.farthest_from(anchor), earlier.farthest_from(alignment.apply(anchor))),
  }
}

// Returns a better alignment for the patch, if its rim is in doubt and a swing finds one.
pub fn Doubt.swing(self, surveys: Surveys, growth: Growth) -> Alignment? {
  if not is_in_doubt(surveys, @radians, min(growth.radius() else @extent, @extent)) { return none }

  // Only a few of the patch's trees may be beyond the gap, so the next patch's are asked too.
  (trees, earlier) = (growth.nearest(2 * growth.size), surveys.earlier.stand.cells)
  best = best_swing(trees, earlier, surveys.max_distance, growth.alignment, growth.anchor, @radians)
  if best.alignment.is_exactly(growth.alignment) { none } else { best.alignment }
}

// Takes the doubt from the patch that was just refitted, unless it no longer matters anywhere.
pub fn Doubt.reassess(edit self, surveys: Surveys, growth: Growth) {
  if is_in_doubt(surveys, @radians, @extent) {
    @radians = turn_doubt(surveys, growth.alignment, growth.anchor, growth.nearest(growth.size))
  }
}

// Returns the most that the turn could be off, in radians, if it was fitted to these later trees.
pub fn turn_doubt(surveys: Surveys, alignment: Alignment, anchor: Point, trees: [Point]) -> F64 {
  radii = trees
    .filter(tree => partner(surveys, alignment, tree) != nobody)
    .map(tree => (tree - anchor).length())
    .sorted_by(radius => radius)

  // The farthest pairs would pin the turn best, but those beyond a gap may be strangers.
  radius = radii.get(radii.size / 4) else return slight_turn
  min(2.0 * surveys.max_distance / (radius * F64(radii.size).sqrt()), slight_turn)
}

// Says whether a tree this far from the anchor could be too far off for a refit to draw it in.
pub fn is_in_doubt(surveys: Surveys, doubt: F64, radius: F64) -> Bool {
  doubt * radius > 2.0 * surveys.max_distance
}

// A swing can gain a few pairs just by sliding planted rows along. It seems to have done that if it
// breaks nearly as many pairs as it makes, and the heights agree no better.
pub fn slides_rows(surveys: Surveys, unswung: Alignment, swung: Alignment) -> Bool {
  before = surveys.later.positions.map(tree => partner(surveys, unswung, tree))
  after = surveys.later.positions.map(tree => partner(surveys, swung, tree))
  var broken = 0, made = 0
  for tree in 0..before.size {
    if before[tree] == after[tree] { continue }
    broken += Int(before[tree] != nobody)
    made += Int(after[tree] != nobody)
  }

  4 * broken >= 3 * made and height_scatter(surveys, after) >= height_scatter(surveys, before)
}

fn partner(surveys: Surveys, alignment: Alignment, tree: Point) -> u32 {
  closest(surveys.earlier.stand.cells, alignment.apply(tree), surveys.max_distance)
}

fn height_scatter(surveys: Surveys, partners: [u32]) -> Int {
  var changes = List<Int>()
  for later, earlier in partners {
    if earlier == nobody { continue }
    changes.push((surveys.later.heights[later] - surveys.earlier.heights[earlier]).units)
  }

  if changes.is_empty() { 0 } else { scatter(changes) }
}
