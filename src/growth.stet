// Carries a proposal out from its anchor. One triangle gives the turn to about a degree, so distant
// trees would be paired with strangers. So the alignment is refitted to a patch around the anchor,
// and the patch is doubled until it's the whole survey.
import ./cells { Bounds }
import ./fit { Surveys }
import ./geometry { Alignment, Point }
import ./pairing { Pairing }
import ./patches { first_patch_size, outward, rank }
import ./proposal { Proposal }
import ./refit { Refined, min_patch_pairs, refit }
import ./settled { Settled }

pub type Growth {
  pub alignment: Alignment,
  pub readonly anchor: Point,
  pub readonly size: Size,  // of the patch, which may be more than the survey has
  surveys: Surveys,
  settled: read Settled,
  order: List<u32>,      // the later slots, from the anchor outward
  fixed: Pairing,        // the patch's settled pairs
  open: List<u32> = [],  // the patch's slots that could go either way
  pairing: Pairing,
}

pub fn Growth.new(surveys: Surveys, settled: Settled, proposal: Proposal) -> Growth {
  var growth = Growth {
    alignment: proposal.alignment,
    anchor: proposal.anchor,
    size: 0,
    surveys,
    settled,
    order: outward(surveys.later.stand.cells, proposal.anchor),
    fixed: Pairing(surveys),
    pairing: Pairing(surveys),
  }

  growth.widen_to(first_patch_size)
  growth
}

// Returns the later trees that are nearest to the anchor.
pub fn Growth.nearest(self, count: Size) -> List<Point> {
  @order.first_items(count).map(slot => @surveys.later.stand.cells.points[slot])
}

pub fn Growth.is_whole(self) -> Bool { @size >= @order.size }

// No tree of the patch is farther out than the next one. A whole survey has no next one.
pub fn Growth.radius(self) -> F64? {
  (@surveys.later.stand.cells.points[try @order.get(@size)] - @anchor).length()
}

pub fn Growth.refit_to_patch(edit self) {
  (surveys, later, anchor) = (@surveys, @surveys.later.stand.cells, @anchor)
  radius = @radius() else panic("a whole survey is refitted by `finish`")
  keeps_settled = @start_pairing(Bounds.around(anchor, radius).within(later.bounds))
  for slot in if keeps_settled { @open[..] } else { @order[..@size] } {
    _ = @pairing.add(surveys, @alignment, slot, other => rank(later, anchor, other))
  }

  @alignment = refit(@pairing, surveys, min_patch_pairs) else @alignment
}

pub fn Growth.double(edit self) { @widen_to(2 * @size) }

// Grows the rest of the way by refits alone, and makes a last one to the whole survey.
pub fn Growth.finish(take self) -> Refined {
  while not @is_whole() {
    @refit_to_patch()
    @double()
  }

  previous = @alignment
  @pair_whole_survey()
  @alignment = refit(@pairing, @surveys) else previous
  @pair_whole_survey()
  Refined(previous, @alignment, @pairing, @surveys)
}

fn Growth.widen_to(edit self, size: Size) {
  for slot in @order.first_items(size)[@size..] {
    match @settled.outcome(slot) {
      :paired(tree) => @fixed.set(tree, slot)
      :open => @open.push(slot)
      :alone => {}
    }
  }

  @size = size
}

// Starts with the settled pairs if they hold within these bounds, and says whether they do.
fn Growth.start_pairing(edit self, bounds: Bounds) -> Bool {
  holds = @settled.holds_for(@alignment, bounds)
  if holds { @pairing.copy_from(@fixed) } else { @pairing.clear() }
  holds
}

fn Growth.pair_whole_survey(edit self) {
  keeps_settled = @start_pairing(@surveys.later.stand.cells.bounds)
  for slot in if keeps_settled { @open[..] } else { @order[..] } {
    _ = @pairing.add_tree(@surveys, @alignment, slot)
  }
}
