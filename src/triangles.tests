import ./forest { Forest, Plan, Plot }
import ./survey { Tree }

fn expect_right_proposals(forest: Forest) {
  proposals = propose(forest.surveys())
  expect not proposals.is_empty()
  for proposal in proposals {
    expect forest.error_at(proposal.anchor, proposal.alignment) < 2.0
  }
}

test "triangles are found whatever the turn and the shift" {
  plan = Plan { degrees: each(0.0, -3.0, 90.0, 180.0), shift: vec2(809_500.0, 9_712_000.0) }
  expect_right_proposals(Forest(each(0..3), plan))
}

test "a small survey is found inside a large one, whichever came first" {
  (small, large) =
    (Plot { west: 150.0, south: 90.0, width: each(50.0, 140.0) }, Plot { width: 300.0 })
  expect_right_proposals(Forest(1, Plan { earlier: small, later: large }))
  expect_right_proposals(Forest(1, Plan { earlier: large, later: small }))
}

fn proposals_for(earlier: [(F64, F64)], later: [(F64, F64)]) -> List<Proposal> {
  (first, second) = (Survey.of(earlier.map(tree_at)), Survey.of(later.map(tree_at)))
  propose(Surveys { earlier: first, later: second, max_distance: 2.0 })
}

fn tree_at(place: (F64, F64)) -> Tree {
  Tree { id: "{place}", position: vec2(place.0, place.1), height: 30 }
}

test "a triangle matches itself, but not its mirror image or a larger copy" {
  triangle = [(0.0, 0.0), (30.0, 0.0), (0.0, 40.0)]
  expect proposals_for(triangle, triangle.reversed()).size == 1
  expect proposals_for(triangle, triangle.map(((x, y)) => (-x, y))).is_empty()
  expect proposals_for(triangle, triangle.map(((x, y)) => (2.0 * x, 2.0 * y))).is_empty()
}

test "trees in fewer than three places make no triangle" {
  places = [(0.0, 0.0), (30.0, 0.0), (0.0, 0.0)][..each(0..=3)]
  expect proposals_for(places, [(0.0, 0.0), (30.0, 0.0), (0.0, 40.0)]).is_empty()
}
