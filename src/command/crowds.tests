// A survey whose trees are crowded, as they are in degrees or kilometers, is a bad file.
import random
import vectors { vec2 }
import server/scenarios
import /src/forest { Forest, Plan, Plot, trees_at }
import /src/survey { Survey, Tree }
import ./inputs { Inputs, small_grid }
import ./outcomes { crowd_refusal }
import ./samples { whole_meters, with_heights }

with scenarios

const degrees_per_meter = 0.000_009

fn scaled(survey: Survey, per_meter: F64) -> Survey {
  Survey.of(survey.trees().map(tree => Tree { ..tree, position: tree.position.scale(per_meter) }))
}

test "the example is refused in latitude and longitude" {
  expect Inputs.of_case("in-degrees").run() == crowd_refusal("a.csv", 7)
}

test "latitudes and longitudes are refused before they're searched" {
  plot = Plot { width: 50.0 }
  forest = Forest(1, Plan { earlier: plot, later: plot })
  (earlier, later) =
    (scaled(forest.earlier, degrees_per_meter), scaled(forest.later, degrees_per_meter))
  expect Inputs(earlier, later).run(small_grid) == crowd_refusal("a.csv", earlier.size())
}

test "no search starts if the allowed distance spans a crowd, in either survey" {
  plot = Plot { width: 60.0 }
  forest = Forest(1, Plan { earlier: plot, later: plot })
  (per_meter, distance) = each((degrees_per_meter, 2.0), (0.001, 2.0), (0.0, 0.001), (0.1, 4.0))
  (earlier, later, name) = each(
    (scaled(forest.earlier, per_meter), forest.later, "a.csv"),
    (forest.earlier, scaled(forest.later, per_meter), "b.csv"),
  )
  outcome = Inputs(earlier, later).run("{small_grid} --max-distance {distance}")
  expect outcome == crowd_refusal(name, min(earlier.size(), later.size()))
}

test "a generous distance or a few trees in one place are still compared" {
  forest = Forest(1, Plan {})
  unplaced = List.filled_by(40, at => Tree { id: "u{at}", position: vec2(0.0, 0.0), height: 30 })
  (earlier, distance) = each((forest.earlier, 8), (Survey.of(forest.earlier.trees() + unplaced), 2))
  outcome = Inputs(earlier, forest.later).run("{small_grid} --max-distance {distance}")
  expect outcome.exit_code == 0
}

test "a survey of two trees that are a meter apart is refused" {
  earlier = with_heights("a", whole_meters(7, at => 20 + at))
  later = Survey.of([
    Tree { id: "b0", position: vec2(24.3, 42.6), height: 20 },
    Tree { id: "b1", position: vec2(25.3, 42.6), height: 21 },
  ])
  expect Inputs(earlier, later).run() == crowd_refusal("b.csv", 2)
}

test "two trees or more in degrees or kilometers are never taken as meters" {
  (count, per_meter) = (each(2..14), each(degrees_per_meter, 0.001))
  good = with_heights("a", whole_meters(count, at => 20 + at))
  bad = scaled(good, per_meter)
  expect Inputs(bad, good).run(small_grid) == crowd_refusal("a.csv", count)
  expect Inputs(good, bad).run(small_grid) == crowd_refusal("b.csv", count)
  expect Inputs(bad, bad).run(small_grid) == crowd_refusal("a.csv", count)
}

// Whole meters often put trees in one place, or exactly the allowed distance apart.
test "a small survey is a bad file exactly when over half its trees have all the others in range" {
  set_time_limit(120s)
  count = each(0..11)
  var rng = random.new(each(0..6)), spots = List<(Int, Int)>()
  for _ in 0..count { spots.push((rng.below(6), rng.below(3))) }
  small = trees_at(spots.map(((x, y)) => vec2(F64(x), F64(y))))
  for distance in 1..=4 {
    crowded = spots.count(
      ((x, y)) => spots.all(
        ((east, north)) => (x - east).pow(2) + (y - north).pow(2) <= distance.pow(2)
      )
    )
    outcome = Inputs(small, Survey.of([])).run("{small_grid} --max-distance {distance}")
    if count >= 2 and 2 * crowded > count {
      expect outcome == crowd_refusal("a.csv", count)
    } else {
      expect outcome.exit_code == 0
    }
  }
}
