import vectors { vec2 }
import ./fit { scored }
import ./forest { Forest, Plan, Plot, trees_at }

test "the true alignment isn't luck, and one that's 20 m off is, however dense the forest" {
  plan = Plan { per_hectare: each(10.0, 100.0, 1000.0), wander: each(0.1, 1.0) }
  forest = Forest(1, plan)
  expect not could_be_luck(forest.surveys(), forest.truth)
  expect could_be_luck(forest.surveys(), Alignment {
    ..forest.truth,
    shift: forest.truth.shift + vec2(20.0, 0.0),
  })
}

test "three trees are enough to confirm a slight shift, but not to be placed on a large map" {
  corners = [vec2(0.0, 0.0), vec2(20.0, 0.0), vec2(0.0, 30.0)]
  (east, is_luck) = each((3.0, false), (500.0, true))
  earlier = trees_at(corners + [vec2(1000.0, 1000.0)])
  later = trees_at(corners.map(corner => corner + vec2(east, 0.0)))
  surveys = Surveys { earlier, later, max_distance: 2.0 }
  expect could_be_luck(surveys, Alignment(0.0, vec2(-east, 0.0))) == is_luck
}

test "a small plot is placed though its maps' origins are far apart" {
  plot = Plot { width: 30.0 }
  forest = Forest(1, Plan { earlier: plot, later: plot, shift: vec2(809_000.0, 9_712_000.0) })
  expect not could_be_luck(forest.surveys(), forest.truth)
}

test "a coarse fit of the right trees isn't a fluke" {
  plot = Plot { width: 30.0 }
  forest = Forest(1, Plan { earlier: plot, later: plot, wander: 0.2, per_hectare: 400.0 })
  coarse = Alignment { ..forest.truth, shift: forest.truth.shift + vec2(1.5, 0.0) }
  expect could_be_luck(forest.surveys(), coarse)
  expect not is_fluke(forest.surveys(), scored(forest.surveys(), coarse))
}
