import sim
import tasks
import vectors { vec2 }
import ./legacy { open_scorer }
import ./survey { Tree }

pub fn scored(surveys: Surveys, alignment: Alignment) -> Fit {
  var scorer = open_scorer(surveys.earlier.positions, surveys.later.positions, surveys.max_distance)
  surveys.score(edit scorer, alignment)
}

const unmoved = Alignment(0.0, vec2(0.0, 0.0))

const trees = Survey.of([
  Tree { id: "a", position: vec2(0.0, 0.0), height: 30 },
  Tree { id: "b", position: vec2(2.0, 0.0), height: 30 },
  Tree { id: "c", position: vec2(4.001, 0.0), height: 30 },
])

// Scores the trees against themselves, with these pairs in place of the C scorer's.
fn accepts_answer(pairs: [(u32, u32)]) -> Bool {
  Legacy.pair_trees.answer_next(pairs.map(((earlier, later)) => Pair { earlier, later }))
  surveys = Surveys { earlier: trees, later: trees, max_distance: 2.0 }
  tasks.isolated(
    () => scored(surveys, unmoved).pairs.size == pairs.size
  ) catch tasks.StopReport(_) {
    false
  }
}

test "pairs at exactly the allowed distance are accepted" {
  expect accepts_answer([(0, 1), (1, 0), (2, 2)])
}

test "a scorer that uses a tree twice is caught" {
  sim.allow_panics(2)
  expect not accepts_answer([(0, 0), (0, 1)])
  expect not accepts_answer([(0, 0), (1, 0)])
}

test "a scorer that pairs a distant or an unknown tree is caught" {
  sim.allow_panics(2)
  expect not accepts_answer([(1, 2)])
  expect not accepts_answer([(3, 0)])
}
