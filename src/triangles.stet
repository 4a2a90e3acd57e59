// Proposes alignments by finding the same triangles of tall trees in both surveys.
import vectors { vec2 }
import ./fit { Surveys }
import ./geometry { Alignment, Distance, Point }
import ./mesh { Mesh, Triangle }
import ./point_index { PointIndex }
import ./survey { Survey }

const max_probes = 300
const witnesses_per_probe = 32
const max_proposals = 8
const alike_degrees: F64 = 5.0

// A survey with fewer trees has too few tall ones, so any tree may be a corner.
const small_survey = 150

// The alignment is only accurate near `anchor`, a place on the later map. Its support is the number
// of trees around there that it lays on a tree of the other survey.
pub data Proposal { alignment: Alignment, anchor: Point, support: Int }

// Returns the best supported proposals, best first.
pub fn propose(surveys: Surveys) -> List<Proposal> {
  (earlier, later) = (Stand(surveys.earlier), Stand(surveys.later))

  // The probes come from the smaller survey, since more of it lies in the shared area.
  if later.trees.size() <= earlier.trees.size() {
    return match_triangles(later, earlier, surveys.max_distance)
  }

  match_triangles(earlier, later, surveys.max_distance).map(found => found.reversed())
}

fn Proposal.reversed(self) -> Proposal {
  Proposal { ..self, alignment: @alignment.inverse(), anchor: @alignment.apply(@anchor) }
}

fn match_triangles(from: Stand, onto: Stand, tolerance: Distance) -> List<Proposal> {
  only_tall = from.trees.size() >= small_survey
  catalog = Catalog(onto.mesh(only_tall).all())

  var proposals = List<Proposal>()
  for probe in from.mesh(only_tall).sample(max_probes) {
    anchor = probe.corners[0]
    witnesses = from.index.nearest(anchor, witnesses_per_probe).map(at => from.trees.positions[at])
    for alignment in catalog.alignments_for(probe, tolerance) {
      support = witnesses.count(tree => onto.index.has_point_near(alignment.apply(tree), tolerance))
      if 2 * support >= witnesses.size { proposals.push(Proposal { alignment, anchor, support }) }
    }
  }

  strongest(proposals, tolerance)
}

// Weak proposals are dropped even if there's room for them. Where surveys barely overlap, a wrong
// alignment that stacks them can pair more trees by chance than the right one does.
fn strongest(take proposals: List<Proposal>, tolerance: Distance) -> List<Proposal> {
  proposals.sort_by(proposal => (-proposal.support, proposal.alignment.radians().abs()))
  var kept = List<Proposal>()
  for proposal in proposals {
    is_weak = 10 * proposal.support < 9 * proposals[0].support
    if is_weak or kept.size == max_proposals { break }
    if not kept.any(other => proposal.repeats(other.alignment, tolerance)) { kept.push(proposal) }
  }

  kept
}

fn Proposal.repeats(self, other: Alignment, tolerance: Distance) -> Bool {
  turns_alike = (@alignment.radians() - other.radians()).cos() > alike_degrees.to_radians().cos()
  turns_alike and (@alignment.apply(@anchor) - other.apply(@anchor)).length() <= tolerance
}

// A survey's trees, indexed by position.
type Stand { trees: read Survey, index: PointIndex }

fn Stand.new(trees: Survey) -> Stand { Stand { trees, index: PointIndex(trees.positions) } }

fn Stand.mesh(self, only_tall: Bool) -> Mesh {
  if only_tall {
    Mesh(@trees.stand.tall.map(tree => @trees.positions[tree]))
  } else {
    Mesh(@trees.positions)
  }
}

fn first_two_sides(triangle: Triangle) -> Point { vec2(triangle.side(0), triangle.side(1)) }

// Triangles, indexed by the lengths of their sides.
type Catalog { triangles: List<Triangle>, by_sides: PointIndex }

fn Catalog.new(take triangles: List<Triangle>) -> Catalog {
  by_sides = PointIndex(triangles.map(first_two_sides))
  Catalog { triangles, by_sides }
}

// Returns the alignments that lay `probe` on a triangle with nearly the same sides.
fn Catalog.alignments_for(self, probe: Triangle, tolerance: Distance) -> List<Alignment> {
  var alignments = List<Alignment>()
  for first in 0..3 {
    shape = probe.starting_at(first)
    for at in @by_sides.in_circle(first_two_sides(shape), tolerance) {
      similar = @triangles[at]
      if (similar.side(2) - shape.side(2)).abs() > tolerance { continue }
      alignment = Alignment.between(shape.corners, similar.corners) else panic("it has corners")
      alignments.push(alignment)
    }
  }

  alignments
}
