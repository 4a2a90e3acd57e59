import sim
import ./fit { scored }
import ./forest { Forest, Plan, any_forest, forest_of_size }

const first = Alignment(0.01, vec2(-7.0, -9.0))
const steps: List<(Step, Step)> = [(0, 0), (15, 15), (0, 15), (7, 9), (8, 7), (10, 6)]

fn barely_out_of_range(surveys: Surveys, alignment: Alignment) -> Int {
  surveys.later.positions.sum(tree => {
    (at, earlier) = (alignment.apply(tree), surveys.earlier.stand.cells)
    earlier.in_circle(at, surveys.max_distance + 0.000_2).size
      - earlier.in_circle(at, surveys.max_distance).size
  })
}

test "a ceiling is the scorer's count, plus at most the trees that are barely out of range" (
  seed: Int,
) {
  forest = if seed % 4 == 0 { Forest(seed, Plan {}) } else { any_forest(seed, 120) }
  surveys = Surveys { ..forest.surveys(), max_distance: sim.one_of([0.5, 2.0, 4.0, 11.0]) }
  closeup = Closeup(surveys, first, 15, 15)
  for (east, north) in steps {
    alignment = Alignment { ..first, shift: first.shift + vec2(F64(east), F64(north)) }
    excess =
      closeup.ceiling(surveys, alignment, east, north, 0) - scored(surveys, alignment).pairs.size
    expect 0 <= excess <= barely_out_of_range(surveys, alignment)
  }
}

test "a tree that's barely out of range may raise a ceiling" {
  forest = Forest(2, Plan {})
  closeup = Closeup(forest.surveys(), first, 15, 15)
  for (east, north) in steps {
    alignment = Alignment { ..first, shift: first.shift + vec2(F64(east), F64(north)) }
    expect closeup.ceiling(forest.surveys(), alignment, east, north, 0)
      == scored(forest.surveys(), alignment).pairs.size
        + barely_out_of_range(forest.surveys(), alignment)
  }
}

test "the ceilings of several jobs add up, and stopping at a bar never takes one too low" {
  plan = Plan { degrees: first.radians().to_degrees(), shift: first.shift + vec2(7.0, 9.0) }
  forest = forest_of_size(trees_per_job + each(-1, 0, 1, trees_per_job + 1), plan)
  surveys = Surveys { ..forest.surveys(), max_distance: each(2.0, 7.0) }
  closeup = Closeup(surveys, first, 15, 15)
  for (east, north) in steps {
    alignment = Alignment { ..first, shift: first.shift + vec2(F64(east), F64(north)) }
    pairs = scored(surveys, alignment).pairs.size
    lowest = closeup.ceiling(surveys, alignment, east, north, 0)
    expect 0 <= lowest - pairs <= barely_out_of_range(surveys, alignment)
    for bar in [lowest, lowest + 1, lowest + 30, surveys.later.size() + 1] {
      ceiling = closeup.ceiling(surveys, alignment, east, north, bar)
      expect ceiling >= pairs and (ceiling < bar) == (lowest < bar)
    }
  }
}
