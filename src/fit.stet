// An alignment with the trees that it pairs. Nothing can be proved about the C that pairs them, so
// its answer is checked here.
import ./geometry { Alignment, Distance, distance_squared }
import ./legacy { Legacy, Pair, Scorer }
import ./survey { Survey }

pub data Surveys { earlier: read Survey, later: read Survey, max_distance: Distance }

pub data Fit { alignment: Alignment, pairs: List<Pair> }

pub spec fn Fit.matches_no_tree_twice(self) -> Bool {
  every i in 0..@pairs.size {
    every j in 0..i {
      @pairs[i].earlier != @pairs[j].earlier and @pairs[i].later != @pairs[j].later
    }
  }
}

pub spec fn Fit.matches_only_close_trees(self, surveys: Surveys) -> Bool {
  every pair in @pairs { is_close(surveys, @alignment, pair) }
}

spec fn is_close(surveys: Surveys, alignment: Alignment, pair: Pair) -> Bool {
  if pair.earlier >= surveys.earlier.size() or pair.later >= surveys.later.size() { return false }
  a = surveys.earlier.positions[pair.earlier]
  b = alignment.apply(surveys.later.positions[pair.later])
  (a.x - b.x) * (a.x - b.x) + (a.y - b.y) * (a.y - b.y)
    <= surveys.max_distance * surveys.max_distance
}

pub fn Surveys.score(self, edit scorer: Scorer, alignment: Alignment) -> Fit {
  claim identical(result.alignment, alignment)
  claim last Legacy.pair_trees(_, asked) returned answer
    and identical(asked, alignment)
    and answer == result.pairs
  claim result.matches_no_tree_twice()
  claim result.matches_only_close_trees(self)

  pairs = Legacy.pair_trees(edit scorer, alignment)
  fit = Fit { alignment, pairs }
  for pair in fit.pairs {
    if not @can_pair(alignment, pair) { panic("the C scorer paired a distant or unknown tree") }
  }

  if @repeats_a_tree(fit) { panic("the C scorer paired a tree twice") }
  fit
}

// Returns the square of the distance between a pair's treetops, once they're aligned.
pub inline fn Surveys.gap_squared(self, alignment: Alignment, pair: Pair) -> F64 {
  distance_squared(@earlier.positions[pair.earlier], alignment.apply(@later.positions[pair.later]))
}

inline fn Surveys.can_pair(self, alignment: Alignment, pair: Pair) -> Bool {
  claim result == is_close(self, alignment, pair)

  pair.earlier < @earlier.size()
    and pair.later < @later.size()
    and @gap_squared(alignment, pair) <= @max_distance * @max_distance
}

fn Surveys.repeats_a_tree(self, fit: Fit) -> Bool {
  claim result == not fit.matches_no_tree_twice()

  var earlier_seen = List.filled(@earlier.size(), false)
  var later_seen = List.filled(@later.size(), false)
  for pair in fit.pairs {
    if earlier_seen[pair.earlier] or later_seen[pair.later] { return true }
    (earlier_seen[pair.earlier], later_seen[pair.later]) = (true, true)
  }

  false
}
