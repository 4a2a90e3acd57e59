// What the searches need to know about each tree's neighbors in its own survey.
import parallel
import ./cells { Cells }
import ./geometry { Point }
import ./neighbors { Nearest, each_nearest }
import ./point_index { PointIndex }
import ./survey { Height }

pub type Stand {
  pub readonly cells: Cells,
  pub readonly clearances: List<F32>,  // for each slot, no other tree is closer than this
  pub readonly tall: List<u32>,        // the tall trees' indexes, in order
}

// A tree is tall if none of its nearest neighbors is taller. Unlike a fixed height, that picks the
// same trees whatever ground a survey covers, and even if all its heights are off.
const rivals_per_tall_tree = 4
const trees_compared = rivals_per_tall_tree + 1

const trees_per_job = 2048

pub fn Stand.new(positions: [Point], heights: [Height]) -> Stand {
  claim result.cells.is_made_from(positions)

  cells = Cells(positions)
  var clearances = List.filled(positions.size, F32(0))
  var verdicts = List.filled(positions.size, Verdict.short)
  parallel.each_index(positions.size.ceil_div(trees_per_job), job => {
    edit job_clearances = clearances.chunk_up_to(job, trees_per_job)
    edit job_verdicts = verdicts.chunk_up_to(job, trees_per_job)
    start = job * trees_per_job
    each_nearest(cells, start, start + job_verdicts.size, trees_compared, (slot, nearest) => {
      job_clearances[slot - start] = F32(nearest.squared_floor(1).sqrt() * 0.999_999)
      job_verdicts[slot - start] = verdict(cells, heights, slot, nearest)
    })
  })

  var by_index = List.filled(positions.size, Verdict.short)
  for slot, index in cells.indexes { by_index[index] = verdicts[slot] }
  if verdicts.has(:tied) { break_ties(positions, heights, edit by_index) }

  var tall = List.filled(by_index.count(found => found is :tall) + 1, u32(0)), count = 0
  for index, found in by_index {
    tall[count] = u32(index)
    count += Int(found is :tall)
  }

  tall.truncate(count)
  Stand { cells, clearances, tall }
}

// A tree is `tied` if it matters which of two equally near neighbors is counted.
type Verdict = short | tall | tied

inline fn verdict(cells: Cells, heights: [Height], slot: Size, nearest: Nearest) -> Verdict {
  if nearest.sets_apart(trees_compared) {
    return if tops(cells, heights, slot, nearest, trees_compared) { :tall } else { :short }
  }

  (fewer, more) = (trees_compared - 1, trees_compared + 1)
  if nearest.sets_apart(fewer) and not tops(cells, heights, slot, nearest, fewer) { return :short }
  if nearest.sets_apart(more) and tops(cells, heights, slot, nearest, more) { return :tall }
  :tied
}

inline fn tops(cells: Cells, heights: [Height], slot: Size, nearest: Nearest, count: Size) -> Bool {
  height = heights[cells.indexes[slot]]
  var taller = 0
  for rank in 0..count {
    taller += Int(heights[cells.indexes[nearest.slot(rank)]] > height)
  }

  taller == 0
}

// The k-d tree's order decides a tie.
fn break_ties(positions: [Point], heights: [Height], edit verdicts: [Verdict]) {
  index = PointIndex(positions)
  verdicts.parallel_each((tree, edit found) => {
    if found is :tied {
      rivals = index.nearest(positions[tree], trees_compared)
      found = if rivals.all(rival => heights[rival] <= heights[tree]) { :tall } else { :short }
    }
  })
}
