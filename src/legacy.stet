// The old C module, in legacy/. legacy.c answers the port.
import ./geometry { Alignment, Distance, Point }

// One tree as both surveys saw it, by its index in each.
pub data Pair { earlier: Size, later: Size }

pub type GridMeters = Int where 0 <= it <= 1_000_000_000
pub type GridDegrees = Int where 0 <= it <= 180

// How far the old search looks, in each direction.
pub data Grid { max_shift: GridMeters, max_turn: GridDegrees }

pub port Legacy {
  // Pairs the trees that the alignment brings within `max_distance`, closest first. The pairs are
  // in the earlier survey's order.
  pair_trees(
    earlier: [Point],
    later: [Point],
    max_distance: Distance,
    alignment: Alignment,
  ) readonly -> List<Pair>

  // The cosine and sine of each turn that `search_grid` tries. Stet's own can differ in the last
  // bit.
  grid_directions(max_turn: GridDegrees) readonly -> List<Point>

  // Tries shifts a meter apart with turns half a degree apart, and returns the alignment that pairs
  // the most trees. Only tests call it, since grid.stet finds the same alignment far sooner.
  search_grid(earlier: [Point], later: [Point], max_distance: Distance, grid: Grid) readonly
    -> Alignment
}
