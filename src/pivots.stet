// Finds a slight turn and shift where triangles can't. They need a tree to have the same tall
// neighbors in both surveys, and it doesn't in a narrow strip, or if one survey lacks the short
// trees or the heights. A pivot is a tree that's laid on one of the other survey's, so that its
// neighbors can be swung about it.
import parallel
import ./cells { Bounds, Cells }
import ./fit { Fit, Surveys }
import ./geometry { Alignment, Distance, Point, distance_squared }
import ./luck { could_be_luck, is_fluke, usual_odds }
import ./patches { first_patch_size, outward }
import ./proposal { Proposal }
import ./refine
import ./swing { best_swing, slight_turn }

const max_pivots = 32
const max_proposals = 8
const max_neighbors = 16 * first_patch_size
const max_witnesses = 32

// This is a second chance for unrelated surveys, so it has to add next to nothing to their luck.
const long_odds = 1000.0 * usual_odds

// The grid's fit is often right in part of the map. Its own pairs are tried first, so that planted
// rows which it lined up aren't slid along.
pub fn best_alignment(surveys: Surveys, grid_fit: Fit) -> Alignment? {
  fewest = min(surveys.earlier.size(), surveys.later.size())
  already_line_up = 2 * grid_fit.pairs.size >= fewest and not is_fluke(surveys, grid_fit)
  odds = if already_line_up { usual_odds } else { long_odds }
  search(surveys, grid_fit.alignment, surveys.max_distance, odds)
    else search(surveys, Alignment.unmoved(), max_shift(surveys), odds)
}

// A tiny allowed distance lets in maps so dense that 50 m would take in all of their trees.
fn max_shift(surveys: Surveys) -> F64 { min(50.0, 100.0 * surveys.max_distance) }

// Tries each pivot on the trees within `shift` of where `start` lays it.
fn search(surveys: Surveys, start: Alignment, shift: F64, odds: F64) -> Alignment? {
  // Luck is ruled out first, since stacking two flights can pair more trees than their strip holds.
  refine.best_alignment_where(
    surveys,
    propose(surveys, start, shift),
    found => not could_be_luck(surveys, found, odds),
  )
}

// Pivots come from the survey with fewer trees near the other's, since more of those are shared.
fn propose(surveys: Surveys, start: Alignment, shift: F64) -> List<Proposal> {
  (earlier, later) = (surveys.earlier.stand.cells, surveys.later.stand.cells)
  reach = shift + 3.0 * surveys.max_distance
  (of_earlier, of_later) = parallel.both_complete(
    () => trees_near(earlier.points, later, start.inverse(), reach),
    () => trees_near(later.points, earlier, start, reach),
  )
  if of_earlier.size < of_later.size {
    found = try_pivots(Cells(of_earlier), later, start.inverse(), shift, surveys.max_distance)
    return found.map(proposal => proposal.reversed())
  }

  try_pivots(Cells(of_later), earlier, start, shift, surveys.max_distance)
}

// Returns the first trees that the alignment lays within reach of one of the others. The rest may
// be off the other survey's ground, as most of those beside a narrow strip are.
fn trees_near(
  trees: [Point],
  others: Cells,
  alignment: Alignment,
  reach: F64,
  limit: Size? = none,
) -> List<Point> {
  var near = List<Point>()
  for tree in trees {
    if limit == near.size { break }
    place = alignment.apply(tree)
    var is_near = false
    others.each_near(Bounds.around(place, reach), slot => {
      is_near |= distance_squared(others.points[slot], place) <= reach * reach
    })

    if is_near { near.push(tree) }
  }

  near
}

// Returns the best supported proposals, with at most one for each pivot. Heights play no part.
fn try_pivots(
  from: Cells,
  onto: Cells,
  start: Alignment,
  shift: F64,
  tolerance: Distance,
) -> List<Proposal> {
  pivots = trees_near(from.points, onto, start, shift)
  count = min(pivots.size, max_pivots)
  found = parallel.filled_by(count, number => {
    pivot = pivots[number * pivots.size / count]
    neighbors = outward(from, pivot).first_items(max_neighbors).map(slot => from.points[slot])
    var places = onto.in_circle(start.apply(pivot), shift).map(slot => onto.points[slot])
    places.dedup()  // Thousands of trees may have been written at (0, 0).
    proposals = places.map(place => {
      laid = Alignment.taking(pivot, place, start.radians())
      witnesses = trees_near(neighbors, onto, laid, 4.0 * tolerance, max_witnesses)
      best = best_swing(witnesses, onto, tolerance, laid, pivot, slight_turn)
      Proposal { alignment: best.alignment, anchor: pivot, support: best.hits }
    })

    proposals.max_by(proposal => proposal.support)
  })

  ranked = found.filter_map(best => best).sorted_by(proposal => -proposal.support)
  ranked.first_items(max_proposals)
}
