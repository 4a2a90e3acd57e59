// Finds the alignment that the old grid search would, without scoring most of its grid. Quick
// ceilings on each trial's pairs rule out all but a few, and those are scored in full.
import parallel
import vectors { vec2 }
import ./closeup { Closeup, Step, closeup_side }
import ./fit { Surveys }
import ./geometry { Alignment, Point, distance_squared }
import ./halo { Corner, Halo, window_columns, window_rows }
import ./legacy { GridMeters }
import ./pairing { Pairing }
import ./tally { Tally, batch_size }

// The turns may be tried in any order. Once all have been, `alignment` is the old search's.
pub type GridSearch {
  surveys: Surveys,
  halo: read Halo,
  turns: List<Alignment>,
  max_shift: GridMeters,
  best: Score,
}

// `directions` has the cosine and sine of each turn, and `halo` is of the earlier survey.
pub fn GridSearch.new(
  surveys: Surveys,
  halo: Halo,
  directions: [Point],
  max_shift: GridMeters,
) -> GridSearch {
  turns = turns_about_center(surveys.later.positions, directions)
  GridSearch { surveys, halo, turns, max_shift, best: Score.none_yet() }
}

// Returns the turns' numbers, starting with the one that's most like this alignment's.
pub fn GridSearch.turns_nearest(self, alignment: Alignment) -> List<Size> {
  List.filled_by(@turns.size, turn => Size(turn)).sorted_by(turn => {
    -(@turns[turn].cosine * alignment.cosine + @turns[turn].sine * alignment.sine)
  })
}

pub fn GridSearch.try_turns(edit self, numbers: [Size]) {
  for south in -@max_shift..=@max_shift by window_rows {
    for west in -@max_shift..=@max_shift by window_columns {
      shifts = Shifts {
        west,
        south,
        columns: min(window_columns, @max_shift + 1 - west),
        rows: min(window_rows, @max_shift + 1 - south),
      }

      sheets = parallel.map(numbers, turn => Sheet(@surveys, @halo, @turns[turn], turn, shifts))
      for at in sheets.sorted_indexes((a, b) => a.peak.ceiling > b.peak.ceiling) {
        improve(edit @best, @surveys, sheets[at])
      }
    }
  }
}

// The best alignment so far.
pub fn GridSearch.alignment(self) -> Alignment {
  if @best.pairs == 0 {
    Alignment.unmoved()
  } else {
    @best.trial.alignment(@turns[@best.trial.turn])
  }
}

// The arithmetic is the C module's, step for step, so that it rounds the same way.
fn turns_about_center(points: [Point], directions: [Point]) -> List<Alignment> {
  var center = vec2(0.0, 0.0)
  for point in points {
    center += vec2(point.x / F64(points.size), point.y / F64(points.size))
  }

  directions.map(direction => {
    turn = Alignment { cosine: direction.x, sine: direction.y, shift: vec2(0.0, 0.0) }
    Alignment { ..turn, shift: center - turn.apply(center) }
  })
}

// A rectangle of shifts, in whole meters.
data Shifts { west: Int, south: Int, columns: Size, rows: Size }

// One alignment of the grid. Trials are ordered as the old search tries them.
data Trial { turn: Size, north: Int, east: Int }

Trial is Ordered

fn Trial.alignment(self, turn: Alignment) -> Alignment {
  Alignment { ..turn, shift: turn.shift + vec2(F64(@east), F64(@north)) }
}

// A trial that pairs at most `ceiling` trees.
data Hope { trial: Trial, ceiling: Int }

data Score { trial: Trial, pairs: Int, total_squared: F64 }

fn Score.none_yet() -> Score {
  Score { trial: Trial { turn: 0, north: 0, east: 0 }, pairs: 0, total_squared: 0.0 }
}

simd fn Score.new(surveys: Surveys, turn: Alignment, trial: Trial) -> Score {
  alignment = trial.alignment(turn)
  var pairs = 0, total_squared = 0.0
  Pairing.of_all(surveys, alignment).each_pair((tree, slot) => {
    pairs += 1
    partner = alignment.apply(surveys.later.stand.cells.points[slot])
    total_squared += distance_squared(surveys.earlier.positions[tree], partner)
  })

  Score { trial, pairs, total_squared }
}

fn Score.beats(self, other: Score) -> Bool {
  (-@pairs, @total_squared, @trial) < (-other.pairs, other.total_squared, other.trial)
}

// The fewest pairs with which a trial could beat this one.
fn Score.bar(self) -> Int { max(@pairs, 1) }

// One turn with a rectangle of shifts. Each ceiling is the number of later trees that the shift
// lays on the halo.
type Sheet {
  turn: Alignment,
  shifts: Shifts,
  ceilings: [[u32; window_columns]; window_rows],
  peak: Hope,
}

fn Sheet.new(surveys: Surveys, halo: Halo, turn: Alignment, number: Size, shifts: Shifts) -> Sheet {
  first = Trial { turn: number, north: shifts.south, east: shifts.west }
  ceilings = count_on_halo(halo, surveys.later.stand.cells.points, first.alignment(turn))
  var peak = Hope { trial: first, ceiling: 0 }
  sheet = Sheet { turn, shifts, ceilings, peak }
  sheet.each_hope(hope => if hope.ceiling > peak.ceiling { peak = hope })
  Sheet { ..sheet, peak }
}

inline fn Sheet.each_hope(self, visit: fn(Hope)) {
  for row in 0..@shifts.rows {
    for column in 0..@shifts.columns {
      trial = Trial { ..@peak.trial, north: @shifts.south + row, east: @shifts.west + column }
      visit(Hope { trial, ceiling: @ceilings[row][column] })
    }
  }
}

const trees_at_once = 256

simd fn count_on_halo(
  halo: Halo,
  trees: [Point],
  alignment: Alignment,
) -> [[u32; window_columns]; window_rows] {
  var tally = Tally.new<window_rows>()
  var words = List.filled(trees_at_once, u32(0)), columns = List.filled(trees_at_once, u32(0))
  for some_trees in trees.chunks(trees_at_once) {
    for at, tree in some_trees {
      corner = halo.corner(alignment.apply(tree))
      (words[at], columns[at]) = (corner.word, corner.column)
    }

    var first = 0
    while first < some_trees.size {
      var batch = [[u32(0); window_rows]; batch_size]
      for at in 0..batch_size {
        if first + at < some_trees.size {
          batch[at] = halo.window(Corner { word: words[first + at], column: columns[first + at] })
        }
      }

      tally.add(batch)
      first += batch_size
    }
  }

  tally.counts()
}

// Replaces `best` with the sheet's best trial, if that beats it.
fn improve(edit best: Score, surveys: Surveys, sheet: Sheet) {
  if sheet.peak.ceiling < best.bar() { return }
  if best.pairs == 0 { best = Score(surveys, sheet.turn, sheet.peak.trial) }

  var hopes = List<Hope>()
  sheet.each_hope(hope => if hope.ceiling >= best.bar() and hope.trial != best.trial {
    hopes.push(hope)
  })

  while not hopes.is_empty() {
    corner = closeup_corner(hopes)
    near = hopes.filter(hope => hope.trial.steps_from(corner) is not none)
    lowered = lower_ceilings(surveys, sheet.turn, corner, near, best.bar())
    for equals in lowered.sorted_by(hope => -hope.ceiling).chunks_by(hope => hope.ceiling) {
      if equals[0].ceiling < best.bar() { break }
      for score in parallel.map(equals, hope => Score(surveys, sheet.turn, hope.trial)) {
        if score.beats(best) { best = score }
      }
    }

    hopes.retain(hope => hope.ceiling >= best.bar() and hope.trial.steps_from(corner) is none)
  }
}

// Returns the southwest corner of a closeup that has at least one of these, which are in order.
fn closeup_corner(hopes: [Hope]) -> Trial {
  var corner = hopes[0].trial
  for hope in hopes {
    if hope.trial.north < corner.north + closeup_side {
      corner.east = min(corner.east, hope.trial.east)
    }
  }

  corner
}

fn Trial.steps_from(self, corner: Trial) -> (Step, Step)? {
  (try Step.of(@east - corner.east), try Step.of(@north - corner.north))
}

fn lower_ceilings(
  surveys: Surveys,
  turn: Alignment,
  corner: Trial,
  hopes: [Hope],
  bar: Int,
) -> List<Hope> {
  steps = hopes.map(hope => hope.trial.steps_from(corner) else panic("it's in the closeup"))
  var last_east: Step = 0, last_north: Step = 0
  for (east, north) in steps {
    (last_east, last_north) = (max(last_east, east), max(last_north, north))
  }

  closeup = Closeup(surveys, corner.alignment(turn), last_east, last_north)
  parallel.filled_by(hopes.size, at => {
    (trial, (east, north)) = (hopes[at].trial, steps[at])
    Hope { trial, ceiling: closeup.ceiling(surveys, trial.alignment(turn), east, north, bar) }
  })
}
