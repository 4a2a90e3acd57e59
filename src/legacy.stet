// The old C module, in legacy/. legacy.c answers the port.
import ./geometry { Alignment, Distance, Point }

// One tree as both surveys saw it, by its index in each.
pub data Pair { earlier: u32, later: u32 }

pub type GridMeters = Int where 0 <= it <= 1_000_000_000
pub type GridDegrees = Int where 0 <= it <= 180

// How far the old search looks, in each direction.
pub data Grid { max_shift: GridMeters, max_turn: GridDegrees }

// The C scorer, with its own copy of both surveys' positions.
pub foreign type Scorer

pub port Legacy {
  // Makes a scorer that's waiting for this many trees. `add_trees` gives it the earlier survey's
  // and then the later's, in pieces, since a call's arguments are copied several times.
  new_scorer(earlier_count: u32, later_count: u32, max_distance: Distance) -> Scorer
  add_trees(edit scorer: Scorer, positions: [Point])

  // Pairs the trees that the alignment brings within `max_distance`, closest first. The pairs are
  // in the earlier survey's order.
  pair_trees(edit scorer: Scorer, alignment: Alignment) -> List<Pair>

  // The cosine and sine of each turn that `search_grid` tries. Stet's own can differ in the last
  // bit.
  grid_directions(max_turn: GridDegrees) readonly -> List<Point>

  // Tries shifts a meter apart with turns half a degree apart, and returns the alignment that pairs
  // the most trees. Only tests call it, since grid.stet finds the same alignment far sooner.
  search_grid(edit scorer: Scorer, grid: Grid) -> Alignment
}

const trees_per_call = 2048

pub fn fill_scorer(edit scorer: Scorer, earlier: [Point], later: [Point]) {
  for survey in [earlier, later] {
    for piece in survey.chunks(trees_per_call) { Legacy.add_trees(edit scorer, piece) }
  }
}
