// The old C module, in legacy/. legacy.c answers the port.
import ./geometry { Alignment, Distance, Point }

// One tree as both surveys saw it, by its index in each.
pub data Pair { earlier: Size, later: Size }

pub port Legacy {
  // Pairs the trees that the alignment brings within `max_distance`, closest first. The pairs are
  // in the earlier survey's order.
  pair_trees(
    earlier: [Point],
    later: [Point],
    max_distance: Distance,
    alignment: Alignment,
  ) readonly -> List<Pair>
}
