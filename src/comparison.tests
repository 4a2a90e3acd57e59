import sim
import vectors { vec2 }
import ./coverage { plainly_covered }
import ./fit { scored }
import ./forest { any_forest, trees_at }
import ./ground { plainly_covers, plainly_saw, rectangle }
import ./outline { Outline, Shape }
import ./survey { Survey }

const corners: List<(F64, F64)> = [(0.0, 0.0), (20.0, 0.0), (0.0, 20.0), (20.0, 20.0)]

// Both surveys have a square's corners and then these trees, and the later one is 100 m off.
fn compare(earlier: List<(F64, F64)>, later: List<(F64, F64)>) -> Comparison {
  first = trees_at((corners + earlier).map(((x, y)) => vec2(x, y)))
  second = trees_at((corners + later).map(((x, y)) => vec2(x + 100.0, y)))
  surveys = Surveys { earlier: first, later: second, max_distance: 2.0 }
  Comparison(surveys, scored(surveys, Alignment(0.0, vec2(-100.0, 0.0))), 30.0, Outlines {})
}

test "an unmatched tree is missing only well inside the other survey" {
  comparison = compare([(5.0, 5.0), (25.0, 5.0), (1.0, 10.0)], [(10.0, -5.0), (15.0, 15.0)])
  expect comparison.earlier.count(:matched) == 4 and comparison.later.count(:matched) == 4
  expect comparison.earlier.fates[4..] == [:missing, :outside, :outside]
  expect comparison.later.fates[4..] == [:outside, :missing]
}

test "a fit is convincing unless most trees of both surveys are missing" {
  south = [4.0, 7.0, 10.0, 13.0, 16.0].map(x => (x, 5.0))
  north = south.map(((x, _)) => (x, 15.0))
  expect compare(south, []).is_convincing() and compare([], north).is_convincing()
  expect compare(south, north[..4]).is_convincing()
  expect not compare(south, north).is_convincing()
}

// A survey that's mostly outside the shared area, with five more matches along that area's edge.
fn overlapping(matched_inside: Size, missing: Size) -> Side {
  fates = List.filled(matched_inside + 5, Fate.matched)
    + List.filled(missing, Fate.missing)
    + List.filled(50, Fate.outside)
  Side { fates, matched: :under_half(matched_inside) }
}

test "matches along the edge don't make up for missing trees inside" {
  expect overlapping(10, missing: 10).is_mostly_matched()
  expect not overlapping(10, missing: 11).is_mostly_matched()
}

test "a handful of matches in a small shared area isn't enough" {
  expect not overlapping(9, missing: 0).is_mostly_matched()
}

// Says for each tree whether it meets both of README.md's conditions.
fn plainly_shared(own: Coverage, other: Coverage) -> List<Bool> {
  places = own.survey.positions.map(tree => own.alignment.apply(tree))
  var shared = match other.outline {
    some(drawn) => places.map(place => {
      other.survey.size() > 0 and plainly_covers(drawn, other.alignment, place, 2.0)
    })
    none => plainly_covered(other, places, 2.0)
  }

  for tree, position in own.survey.positions {
    if own.outline is some(drawn) and not plainly_saw(drawn, position) { shared[tree] = false }
  }

  shared
}

fn expect_plain_side(side: Side, paired: [u32], own: Coverage, other: Coverage) {
  covered = plainly_shared(own, other)
  expect side.fates == List.filled_by(covered.size, tree => {
    if paired.has(u32(tree)) { Fate.matched } else if covered[tree] { :missing } else { :outside }
  })

  inside = paired.count(tree => covered[tree])
  expect side.matched
    == if 2 * paired.size < covered.size { MatchedShare.under_half(inside) } else { :at_least_half }
}

// The claims would hold of code that called every unmatched tree outside.
test "every unmatched tree that the other survey covers is missing" (seed: Int) {
  forest = any_forest(seed, 120)
  (alignment, reach) = (sim.one_of([Alignment.unmoved(), forest.truth]), sim.one_of([30.0, 15.0]))
  fit = scored(forest.surveys(), alignment)
  comparison = Comparison(forest.surveys(), fit, reach, Outlines {})
  earlier = Coverage { survey: forest.earlier, alignment: Alignment.unmoved(), reach }
  later = Coverage { survey: forest.later, alignment, reach }
  expect_plain_side(comparison.earlier, fit.pairs.map(pair => pair.earlier), earlier, later)
  expect_plain_side(comparison.later, fit.pairs.map(pair => pair.later), later, earlier)
}

fn any_half_size(most: Int) -> Point { vec2(F64(1 + Sim.below(most)), F64(1 + Sim.below(most))) }

fn any_rectangle(kind: outline.Kind, center: Point, most: Int) -> Shape {
  (low, high) = (center - any_half_size(most), center + any_half_size(most))
  rectangle(kind, low.x, low.y, high.x, high.y)
}

// Each shape is drawn around one of the survey's trees.
fn any_outline(survey: Survey) -> Outline? {
  if Sim.below(4) == 0 { return none }
  centers = if survey.size() == 0 { [vec2(0.0, 0.0)][..] } else { survey.positions[..] }
  areas = List.filled_by(1 + Sim.below(3), _ => any_rectangle(:area, sim.one_of(centers), 80))
  holes = List.filled_by(Sim.below(4), _ => any_rectangle(:hole, sim.one_of(centers), 20))
  Outline { shapes: areas + holes }
}

test "with either outline or both, an unmatched tree is missing exactly in the shared area" (
  seed: Int,
) {
  forest = any_forest(seed, 120)
  (alignment, reach) = (sim.one_of([Alignment.unmoved(), forest.truth]), sim.one_of([30.0, 15.0]))
  fit = scored(forest.surveys(), alignment)
  outlines = Outlines { earlier: any_outline(forest.earlier), later: any_outline(forest.later) }
  comparison = Comparison(forest.surveys(), fit, reach, outlines)
  earlier = Coverage {
    survey: forest.earlier,
    alignment: Alignment.unmoved(),
    reach,
    outline: outlines.earlier,
  }

  later = Coverage { survey: forest.later, alignment, reach, outline: outlines.later }
  expect_plain_side(comparison.earlier, fit.pairs.map(pair => pair.earlier), earlier, later)
  expect_plain_side(comparison.later, fit.pairs.map(pair => pair.later), later, earlier)
}

test "a tree on its own outline's edge is seen, however that survey is turned" {
  alignment = Alignment(F64(each(0..20)) / 7.0, vec2(3.3, -1.7))
  (earlier, later) = (trees_at([vec2(500.0, 0.0)]), trees_at([vec2(0.0, 7.3), vec2(13.1, 20.0)]))
  surveys = Surveys { earlier, later, max_distance: 2.0 }
  outlines = Outlines {
    earlier: Outline { shapes: [rectangle(:area, -99.0, -99.0, 999.0, 99.0)] },
    later: Outline { shapes: [rectangle(:area, 0.0, 0.0, 20.0, 20.0)] },
  }

  comparison = Comparison(surveys, scored(surveys, alignment), 30.0, outlines)
  expect comparison.later.fates == [:missing, :missing]
}
