// Pairs trees just as the C scorer does, for the searches' many trials. Unlike a call of C, this
// reuses the surveys' cells, can take a few trees at a time, and can run on every core.
import masks
import ./cells { Bounds, Cells }
import ./fit { Surveys }
import ./geometry { Alignment, Distance, Point, distance_squared }

pub const nobody: u32 = 0xffff_ffff

// For each earlier tree, in its file's order, the slot of the later tree that it's paired with.
// The list is padded to whole blocks of 64.
pub type Pairing { partners: List<u32> }

pub fn Pairing.new(surveys: Surveys) -> Pairing {
  Pairing { partners: List.filled(surveys.earlier.size().round_up(64), nobody) }
}

pub fn Pairing.clear(edit self) { @partners.fill(nobody) }

pub fn Pairing.copy_from(edit self, other: Pairing) { @partners.copy_from(other.partners) }

// Adds the later tree in `slot`, which may push others on to their next choices, and says whether
// that made one more pair. The result is that of pairing closest first, whatever order the trees
// are added in. Of two later trees that are equally close, the one with the lower rank wins.
pub inline fn Pairing.add<K: Ordered>(
  edit self,
  surveys: Surveys,
  alignment: Alignment,
  slot: Size,
  rank: fn(Size) -> K,
) -> Bool {
  (earlier, later) = (surveys.earlier.stand.cells, surveys.later.stand.cells)
  var unplaced = slot
  loop {
    at = alignment.apply(later.points[unplaced])
    var best = nobody, best_squared = surveys.max_distance * surveys.max_distance
    earlier.each_near(Bounds.around(at, surveys.max_distance), near => {
      squared = distance_squared(earlier.points[near], at)
      if squared <= best_squared {
        tree = earlier.indexes[near]
        var wins = squared < best_squared or tree < best
        if @partners[tree] != nobody and wins {
          rival = Size(@partners[tree])
          held = distance_squared(earlier.points[near], alignment.apply(later.points[rival]))
          wins = squared < held or (squared == held and rank(unplaced) < rank(rival))
        }

        if wins { (best, best_squared) = (tree, squared) }
      }
    })

    if best == nobody { return false }
    displaced = replace(edit @partners[best], u32(unplaced))
    if displaced == nobody { return true }
    unplaced = Size(displaced)
  }
}

// Adds a tree of the whole later survey, where a tie goes to the first in the file.
pub inline fn Pairing.add_tree(
  edit self,
  surveys: Surveys,
  alignment: Alignment,
  slot: Size,
) -> Bool {
  @add(surveys, alignment, slot, other => surveys.later.stand.cells.indexes[other])
}

const trees_per_job = 2048

// Pairs the whole later survey. Each tree's first choice is found on all cores, and is usually
// free.
pub fn Pairing.of_all(surveys: Surveys, alignment: Alignment) -> Pairing {
  var choices = List.filled(surveys.later.size(), nobody)
  choices.parallel_chunks(trees_per_job, (start, edit part) => {
    for offset, edit choice in part {
      at = alignment.apply(surveys.later.stand.cells.points[start + offset])
      choice = closest(surveys.earlier.stand.cells, at, surveys.max_distance)
    }
  })

  var pairing = Pairing(surveys)
  for slot, choice in choices {
    if choice == nobody { continue }
    if pairing.partners[choice] == nobody {
      pairing.set(choice, u32(slot))
    } else {
      _ = pairing.add_tree(surveys, alignment, slot)
    }
  }

  pairing
}

// Returns the index of the closest tree in range, or `nobody`. A tie goes to the first in the file.
pub inline fn closest(trees: Cells, at: Point, range: Distance) -> u32 {
  var best = nobody, best_squared = range * range
  trees.each_near(Bounds.around(at, range), near => {
    (squared, tree) = (distance_squared(trees.points[near], at), trees.indexes[near])
    wins = (squared < best_squared) | ((squared == best_squared) & (tree < best))
    best ^= (best ^ tree) & (0 -% u32(wins))
    best_squared = if squared < best_squared { squared } else { best_squared }
  })

  best
}

// Adds a pair whose earlier tree is free, and is the later tree's closest.
pub inline fn Pairing.set(edit self, tree: u32, slot: u32) { @partners[tree] = slot }

// Visits each pair's earlier index and later slot, in the earlier survey's order.
pub inline fn Pairing.each_pair(self, visit: fn(Size, Size)) {
  for first in 0..@partners.size by 64 {
    block = @partners[first..first + 64]
    var paired = masks.bitmask_x64(lane => block[lane] != nobody)
    while paired != 0 {
      lane = masks.first_set_bit(paired)
      visit(first + lane, Size(block[lane]))
      paired = masks.clear_first_set_bit(paired)
    }
  }
}
