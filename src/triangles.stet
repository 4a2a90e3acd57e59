// Proposes alignments by finding the same triangles of tall trees in both surveys.
import parallel
import vectors { vec2 }
import ./fit { Surveys }
import ./geometry { Alignment, Distance, Point }
import ./halo { Halo }
import ./mesh { Mesh, Triangle }
import ./point_index { PointIndex }
import ./probes { Probes, Proposal, Target, reversed }
import ./survey { Survey }

const max_probes = 300
const max_proposals = 8
const max_scatter_ratio = 2
const alike_degrees: F64 = 5.0

// A survey with fewer trees has too few tall ones, so any tree may be a corner.
const small_survey = 150

// A sample of one survey's triangles, and all of the other's. The sample comes from the smaller
// survey, since more of it lies in the shared area.
pub type Triangles { probes: Probes, others: Mesh, later_halo: Halo? }

pub fn Triangles.new(surveys: Surveys) -> Triangles {
  (earlier, later, tolerance) = (surveys.earlier, surveys.later, surveys.max_distance)
  probes_earlier = earlier.size() < later.size()
  from = if probes_earlier { earlier } else { later }
  onto = if probes_earlier { later } else { earlier }
  only_tall = from.size() >= small_survey
  (probes, (others, later_halo)) = parallel.both_complete(
    () => Probes(from, mesh_of(from, only_tall).sample(max_probes), tolerance),
    () => parallel.both_complete(
      () => mesh_of(onto, only_tall),
      () => if probes_earlier { some(Halo(later.stand.cells, tolerance)) } else { none },
    ),
  )
  Triangles { probes, others, later_halo }
}

// Returns the best supported proposals, best first. `halo` is of the earlier survey.
pub fn Triangles.propose(take self, surveys: Surveys, halo: Halo) -> List<Proposal> {
  if @later_halo is some(later_halo) {
    target = Target { survey: surveys.later, halo: later_halo, mesh: @others }
    return match_triangles(@probes, target, surveys.max_distance).map(reversed)
  }

  match_triangles(
    @probes,
    Target { survey: surveys.earlier, halo, mesh: @others },
    surveys.max_distance,
  )
}

fn match_triangles(probes: Probes, target: Target, tolerance: Distance) -> List<Proposal> {
  // Usually some proposal has every witness, and a wrong one can be dropped after a few misses.
  var proposals = probes.proposals(target, min_strong(probes.witness_count))
  best = proposals.map(proposal => proposal.support).max() else 0
  if best < probes.witness_count {
    proposals = probes.proposals(target, max(min_strong(best), probes.witness_count.ceil_div(2)))
  }

  strongest(proposals, probes.size(), tolerance)
}

fn mesh_of(survey: Survey, only_tall: Bool) -> Mesh {
  Mesh(
    if only_tall { survey.stand.tall.map(tree => survey.positions[tree]) } else { survey.positions }
  )
}

// With less support than this, a proposal is weak.
fn min_strong(best_support: Int) -> Int { (9 * best_support).ceil_div(10) }

// Weak proposals are dropped even if there's room for them. Where surveys barely overlap, a wrong
// alignment that stacks them can pair more trees by chance than the right one does.
fn strongest(
  take proposals: List<Proposal>,
  probe_count: Size,
  tolerance: Distance,
) -> List<Proposal> {
  best = proposals.map(proposal => proposal.support).max() else 0
  proposals.retain(proposal => proposal.support >= min_strong(best))
  proposals.sort_by(proposal => (-proposal.support, proposal.alignment.radians().abs()))

  // A probe has one right place. If they fit in more, as among planted rows or in a thicket, only
  // heights can tell which it is. The wrong ones have to go, since they may pair as many trees.
  if proposals.size > probe_count {
    proposals.sort_by(proposal => proposal.height_scatter)
    limit = max_scatter_ratio * proposals[0].height_scatter
    proposals.retain(proposal => proposal.height_scatter <= limit)
  }

  var kept = List<Proposal>()
  for proposal in proposals {
    if kept.size == max_proposals { break }
    if not kept.any(other => repeats(proposal, other.alignment, tolerance)) { kept.push(proposal) }
  }

  kept
}

fn repeats(proposal: Proposal, other: Alignment, tolerance: Distance) -> Bool {
  turns_alike =
    (proposal.alignment.radians() - other.radians()).cos() > alike_degrees.to_radians().cos()
  turns_alike
    and (proposal.alignment.apply(proposal.anchor) - other.apply(proposal.anchor)).length()
      <= tolerance
}
