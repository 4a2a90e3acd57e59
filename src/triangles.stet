// Proposes alignments by finding the same triangles of tall trees in both surveys.
import parallel
import ./fit { Surveys }
import ./geometry { Alignment, Distance }
import ./halo { Halo }
import ./mesh { Mesh }
import ./probes { Placement, Probes, Target }
import ./proposal { Proposal }
import ./survey { Survey }

const max_probes = 300
const max_proposals = 8
const max_scatter_ratio = 2
const alike_degrees: F64 = 5.0

// A survey with fewer trees has too few tall ones, so any tree may be a corner.
const small_survey = 150

// A sample of one survey's triangles, and all of the other's. The sample comes from the smaller
// survey, since more of it lies in the shared area.
pub type Triangles { probes: Probes, others: Mesh, later_halo: Halo? }

pub fn Triangles.new(surveys: Surveys) -> Triangles {
  (earlier, later, tolerance) = (surveys.earlier, surveys.later, surveys.max_distance)
  probes_earlier = earlier.size() < later.size()
  from = if probes_earlier { earlier } else { later }
  onto = if probes_earlier { later } else { earlier }
  only_tall = from.size() >= small_survey
  (probes, (others, later_halo)) = parallel.both_complete(
    () => Probes(from, mesh_of(from, only_tall).sample(max_probes), tolerance),
    () => parallel.both_complete(
      () => mesh_of(onto, only_tall),
      () => if probes_earlier { some(Halo(later.stand.cells, tolerance)) } else { none },
    ),
  )
  Triangles { probes, others, later_halo }
}

// Returns the best supported proposals, best first. `halo` is of the earlier survey.
pub fn Triangles.propose(take self, surveys: Surveys, halo: Halo) -> List<Proposal> {
  @best_placements(surveys, halo).map(found => found.proposal)
}

fn Triangles.best_placements(self, surveys: Surveys, halo: Halo) -> List<Placement> {
  if @later_halo is some(later_halo) {
    target = Target { survey: surveys.later, halo: later_halo, mesh: @others }
    return match_triangles(@probes, target, surveys.max_distance).map(reversed)
  }

  match_triangles(
    @probes,
    Target { survey: surveys.earlier, halo, mesh: @others },
    surveys.max_distance,
  )
}

fn reversed(found: Placement) -> Placement {
  Placement { ..found, proposal: found.proposal.reversed() }
}

fn match_triangles(probes: Probes, target: Target, tolerance: Distance) -> List<Placement> {
  // Usually some placement has every witness, and a wrong one can be dropped after a few misses.
  var placements = probes.placements(target, min_strong(probes.witness_count))
  best = best_support(placements)
  if best < probes.witness_count {
    placements = probes.placements(target, max(min_strong(best), probes.witness_count.ceil_div(2)))
  }

  strongest(placements, probes.size(), tolerance)
}

fn best_support(placements: [Placement]) -> Int {
  placements.map(found => found.proposal.support).max() else 0
}

fn mesh_of(survey: Survey, only_tall: Bool) -> Mesh {
  Mesh(
    if only_tall { survey.stand.tall.map(tree => survey.positions[tree]) } else { survey.positions }
  )
}

// With less support than this, a placement is weak.
fn min_strong(best: Int) -> Int { (9 * best).ceil_div(10) }

// Weak placements are dropped even if there's room for them. Where surveys barely overlap, a wrong
// alignment that stacks them can pair more trees by chance than the right one does.
fn strongest(
  take placements: List<Placement>,
  probe_count: Size,
  tolerance: Distance,
) -> List<Placement> {
  best = best_support(placements)
  placements.retain(found => found.proposal.support >= min_strong(best))
  placements.sort_by(found => (-found.proposal.support, found.proposal.alignment.radians().abs()))

  // A probe has one right place. If they fit in more, as among planted rows or in a thicket, only
  // heights can tell which it is. The wrong ones have to go, since they may pair as many trees.
  if placements.size > probe_count {
    placements.sort_by(found => found.height_scatter)
    limit = max_scatter_ratio * placements[0].height_scatter
    placements.retain(found => found.height_scatter <= limit)
  }

  var kept = List<Placement>()
  for found in placements {
    if kept.size == max_proposals { break }
    is_new = not kept.any(other => repeats(found.proposal, other.proposal.alignment, tolerance))
    if is_new { kept.push(found) }
  }

  kept
}

fn repeats(proposal: Proposal, other: Alignment, tolerance: Distance) -> Bool {
  turns_alike =
    (proposal.alignment.radians() - other.radians()).cos() > alike_degrees.to_radians().cos()
  turns_alike
    and (proposal.alignment.apply(proposal.anchor) - other.apply(proposal.anchor)).length()
      <= tolerance
}
