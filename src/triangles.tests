import sim
import vectors { vec2 }
import ./forest { Forest, Plan, Plot, any_forest, snapped, trees_at }
import ./geometry { Point, distance_squared }
import ./mesh { plain_triangles }
import ./point_index { PointIndex }

pub fn proposals_of(surveys: Surveys) -> List<Proposal> {
  Triangles(surveys).propose(surveys, Halo(surveys.earlier.stand.cells, surveys.max_distance))
}

fn expect_right_proposals(forest: Forest) {
  proposals = proposals_of(forest.surveys())
  expect not proposals.is_empty()
  for proposal in proposals {
    expect forest.error_at(proposal.anchor, proposal.alignment) < 2.0
  }
}

test "triangles are found whatever the turn and the shift" {
  plan = Plan { degrees: each(0.0, -3.0, 90.0, 180.0), shift: vec2(809_500.0, 9_712_000.0) }
  expect_right_proposals(Forest(each(0..3), plan))
}

test "a small survey is found inside a large one, whichever came first" {
  (small, large) =
    (Plot { west: 150.0, south: 90.0, width: each(50.0, 140.0) }, Plot { width: 300.0 })
  expect_right_proposals(Forest(1, Plan { earlier: small, later: large }))
  expect_right_proposals(Forest(1, Plan { earlier: large, later: small }))
}

fn proposals_for(earlier: [Point], later: [Point]) -> List<Proposal> {
  (first, second) = (trees_at(earlier), trees_at(later))
  proposals_of(Surveys { earlier: first, later: second, max_distance: 2.0 })
}

test "a triangle matches itself, but not its mirror image or a larger copy" {
  triangle = [vec2(0.0, 0.0), vec2(30.0, 0.0), vec2(0.0, 40.0)]
  expect proposals_for(triangle, triangle.reversed()).size == 1
  expect proposals_for(triangle, triangle.map(corner => vec2(-corner.x, corner.y))).is_empty()
  expect proposals_for(triangle, triangle.map(corner => corner.scale(2.0))).is_empty()
}

test "trees in fewer than three places make no triangle" {
  places = [vec2(0.0, 0.0), vec2(30.0, 0.0), vec2(0.0, 0.0)][..each(0..=3)]
  expect proposals_for(places, [vec2(0.0, 0.0), vec2(30.0, 0.0), vec2(0.0, 40.0)]).is_empty()
}

fn plain_corners(survey: Survey, only_tall: Bool) -> List<Point> {
  index = PointIndex(survey.positions)
  survey.trees()
    .filter(
      tree => not only_tall
        or index.nearest(tree.position, 5).all(at => survey.heights[at] <= tree.height)
    )
    .map(tree => tree.position)
}

fn plain_matches(from: Survey, onto: Survey, tolerance: Distance) -> List<Placement> {
  (from_index, onto_index) = (PointIndex(from.positions), PointIndex(onto.positions))
  probes = plain_triangles(plain_corners(from, from.size() >= 150))
  catalog = plain_triangles(plain_corners(onto, from.size() >= 150))
  by_sides = PointIndex(catalog.map(triangle => vec2(triangle.side(0), triangle.side(1))))
  probe_count = min(probes.size, 300)

  var placements = List<Placement>()
  for number in 0..probe_count {
    probe = probes[number * probes.size / probe_count]
    anchor = probe.corners[0]
    witnesses = from_index.nearest(anchor, 32)
    for first in 0..3 {
      shape = probe.starting_at(first)
      for at in by_sides.in_circle(vec2(shape.side(0), shape.side(1)), tolerance) {
        if (catalog[at].side(2) - shape.side(2)).abs() > tolerance { continue }
        alignment =
          Alignment.between(shape.corners, catalog[at].corners) else panic("it has corners")
        changes = witnesses.filter_map(tree => {
          place = alignment.apply(from.positions[tree])
          near = onto_index.in_circle(place, tolerance)
          partner =
            try near.min_by(other => (distance_squared(onto.positions[other], place), other))
          some((onto.heights[partner] - from.heights[tree]).units)
        })

        support = changes.size
        if 2 * support < witnesses.size { continue }
        mean = changes.sum() / support
        height_scatter = changes.sum(change => (change - mean).abs()) / support
        proposal = Proposal { alignment, anchor, support }
        placements.push(Placement { proposal, height_scatter })
      }
    }
  }

  strongest(placements, probe_count, tolerance)
}

fn expect_plain_proposals(surveys: Surveys) {
  (earlier, later, tolerance) = (surveys.earlier, surveys.later, surveys.max_distance)
  plain = if later.size() <= earlier.size() {
    plain_matches(later, earlier, tolerance)
  } else {
    plain_matches(earlier, later, tolerance).map(reversed)
  }

  expect Triangles(surveys).best_placements(surveys, Halo(earlier.stand.cells, tolerance)) == plain
  expect proposals_of(surveys) == plain.map(found => found.proposal)
}

test "the proposals are the plain version's" (seed: Int) {
  forest = any_forest(seed, sim.one_of([50, 50, 140]))
  expect_plain_proposals(Surveys { ..forest.surveys(), max_distance: sim.one_of([0.4, 1.0, 2.0]) })
}

test "the proposals are the plain version's in a forest that's large enough for the sieve" {
  plot = Plot { width: 400.0 }
  forest = Forest(1, Plan { earlier: plot, later: plot })
  (step, max_distance) = each((0.01, 2.0), (0.01, 0.5), (2.0, 2.0))
  (earlier, later) = (snapped(forest.earlier, step), snapped(forest.later, step))
  expect_plain_proposals(Surveys { earlier, later, max_distance })
}

test "the proposals are the plain version's in a plantation, where they tie" {
  rows = trees_at(List.filled_by(260, at => vec2(F64(at % 20) * 10.0, F64(at / 20) * 11.0)))
  patch = Survey.of(rows.trees()[..3] + rows.trees()[20..22])
  expect_plain_proposals(Surveys { earlier: rows, later: patch, max_distance: 0.5 })
}
