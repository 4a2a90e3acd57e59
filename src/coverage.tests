import sim
import ./forest { Forest, Plan, Plot, any_forest, trees_at }

fn Survey.covers(self, place: Point, margin: Distance) -> Bool {
  Coverage { survey: self, alignment: Alignment.unmoved(), reach: 30.0 }.covers_each(
    [place],
    margin,
  )[0]
}

// A square of 200 m with a tree every 10 m, wherever it was mapped.
fn plot(is_mapped: fn(Int, Int) -> Bool) -> Survey {
  var trees = List<Point>()
  for x in 0..=200 by 10 {
    for y in 0..=200 by 10 {
      if is_mapped(x, y) { trees.push(vec2(F64(x), F64(y))) }
    }
  }

  trees_at(trees)
}

test "a place is covered up to the margin from the edge" {
  coverage = plot((_, _) => true)
  expect coverage.covers(vec2(100.0, 100.0), 2.0) and coverage.covers(vec2(2.1, 95.0), 2.0)
  expect not coverage.covers(vec2(each(1.9, 0.0, -0.1, 198.1, 500.0), 95.0), 2.0)
}

test "the missing quarter of an L isn't covered" {
  coverage = plot((x, y) => x <= 100 or y <= 100)
  expect coverage.covers(vec2(95.0, 150.0), 2.0)
  expect not coverage.covers(vec2(101.0, 150.0), 2.0)
  expect not coverage.covers(vec2(125.0, 125.0), 2.0)
}

test "a treefall gap is covered, and a wide hole isn't" {
  center = vec2(100.0, 100.0)
  expect plot((x, y) => not (80 < x < 120 and 80 < y < 120)).covers(center, 2.0)
  expect not plot((x, y) => not (60 < x < 140 and 60 < y < 140)).covers(center, 2.0)
}

test "an empty survey covers nothing" {
  expect not plot((_, _) => false).covers(vec2(0.0, 0.0), 2.0)
}

pub fn plainly_covered(coverage: Coverage, places: [Point], margin: Distance) -> List<Bool> {
  trees = coverage.survey.positions.map(tree => coverage.alignment.apply(tree))
  index = PointIndex(trees)
  steps = [vec2(0.0, 0.0), vec2(1.0, 1.0), vec2(1.0, -1.0), vec2(-1.0, 1.0), vec2(-1.0, -1.0)]
  places.map(place => steps.all(step => {
    point = place + step.scale(margin)
    is_surrounded(Spot(point), index.in_circle(point, coverage.reach).map(at => Spot(trees[at])))
  }))
}

test "a place is covered exactly when the plain version says so" (seed: Int) {
  forest = any_forest(seed, 100)
  alignment = sim.one_of([Alignment.unmoved(), Alignment.unmoved(), forest.truth])
  coverage = Coverage {
    survey: forest.later,
    alignment,
    reach: sim.one_of([30.0, 30.0, 12.0, 1e9]),
  }

  margin: Distance = sim.one_of([0.001, 2.0, 4.0])
  expect coverage.covers_each(forest.earlier.positions, margin)
    == plainly_covered(coverage, forest.earlier.positions, margin)
}

test "a place on the edge of a plantation is covered when the plain version says so" {
  survey = plot((x, y) => x <= 60 and y <= 60)
  coverage = Coverage { survey, alignment: Alignment.unmoved(), reach: 30.0 }
  places =
    List.filled_by(49, at => vec2(F64(at % 7), F64(at / 7)).scale(56.0 / 6.0) + vec2(2.0, 2.0))
  expect coverage.covers_each(places, 2.0) == plainly_covered(coverage, places, 2.0)
}

test "the places of several jobs get their own answers" {
  forest = Forest(1, Plan { later: Plot { west: 60.0, south: 30.0 } })
  coverage = Coverage { survey: forest.later, alignment: forest.truth, reach: 30.0 }
  places = forest.earlier.positions
  expect places.size > 2 * places_per_job
  expect coverage.covers_each(places, 2.0) == plainly_covered(coverage, places, 2.0)
}

test "four trees settle a place in the midst of a forest" {
  survey = plot((_, _) => true)
  coverage = Coverage { survey, alignment: Alignment.unmoved(), reach: 30.0 }
  place = vec2(95.0, 103.0)
  corners = coverage.trees_past_corners(place, 2.0) else panic("there are trees all around")
  expect with_margin(place, 2.0).all(point => coverage.is_between(point, corners))
}
