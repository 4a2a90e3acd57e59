// Finds the alignment that the old grid search would, without scoring most of its grid. Quick
// ceilings on each trial's pairs rule out all but a few, and those are scored in full.
part grid_rules

import parallel
import vectors { vec2 }
import ./closeup { Closeup, Step, closeup_side }
import ./fit { Surveys }
import ./geometry { Alignment, Point, distance_squared }
import ./halo { Corner, Halo, window_columns, window_rows }
import ./legacy { GridMeters }
import ./pairing { Pairing }
import ./tally { Tally, batch_size }

// The turns may be tried in any order. Once all have been, `alignment` is the old search's.
pub type GridSearch {
  surveys: Surveys,
  halo: read Halo,
  turns: List<Alignment>,
  max_shift: GridMeters,
  best: Score,
  // No ceiling so far was under its trial's pairs. That this stays true is only tested.
  pub readonly ceilings_held: ProofOnly<Bool> = proof_only(true),
}
  claim @best.pairs == 0
    or (@has(@best.trial) and @best.is_true(@surveys, @turns[@best.trial.turn]))

// `directions` has the cosine and sine of each turn, and `halo` is of the earlier survey.
pub fn GridSearch.new(
  surveys: Surveys,
  halo: Halo,
  directions: [Point],
  max_shift: GridMeters,
) -> GridSearch {
  claim result.is_of(surveys, turns_about_center(surveys.later.positions, directions), max_shift)

  turns = turns_about_center(surveys.later.positions, directions)
  GridSearch { surveys, halo, turns, max_shift, best: Score.none_yet() }
}

// Returns the turns' numbers, starting with the one that's most like this alignment's.
pub fn GridSearch.turns_nearest(self, alignment: Alignment) -> List<Size> {
  claim @is_every_turn(result)

  List.filled_by(@turns.size, turn => Size(turn)).sorted_by(turn => {
    -(@turns[turn].cosine * alignment.cosine + @turns[turn].sine * alignment.sine)
  })
}

pub fn GridSearch.try_turns(edit self, numbers: [Size]) {
  claim @follows(old self) and @has_tried(numbers)

  var south = -@max_shift
  while south <= @max_shift {
    invariant every trial: Trial {
      if numbers.has(trial.turn) and trial.north < south { @has_settled(trial) }
    }

    @try_rows(numbers, south, min(window_rows, @max_shift + 1 - south))
    south += window_rows
  }
}

fn GridSearch.try_rows(edit self, numbers: [Size], south: Int, rows: Size) {
  proved require -@max_shift <= south and south + rows <= @max_shift + 1
  claim @follows(old self)
  claim every trial: Trial {
    if numbers.has(trial.turn) and south <= trial.north < south + rows { @has_settled(trial) }
  }

  var west = -@max_shift
  while west <= @max_shift {
    invariant every trial: Trial {
      if numbers.has(trial.turn) and south <= trial.north < south + rows and trial.east < west {
        @has_settled(trial)
      }
    }

    columns = min(window_columns, @max_shift + 1 - west)
    @try_shifts(numbers, Shifts { west, south, columns, rows })
    west += window_columns
  }
}

fn GridSearch.try_shifts(edit self, numbers: [Size], shifts: Shifts) {
  proved require shifts.are_within(@max_shift)
  claim @follows(old self)
  claim every trial: Trial {
    if numbers.has(trial.turn) and shifts.has(trial) { @has_settled(trial) }
  }

  sheets = parallel.map(numbers, turn => Sheet(@surveys, @halo, @turns[turn], turn, shifts))
  order = sheets.sorted_indexes((a, b) => a.peak.ceiling > b.peak.ceiling)
  for done, at in order {
    invariant every earlier in order[..done] { @has_settled_all(sheets[earlier]) }

    @try_sheet(sheets[at])
  }

  prove every at in 0..sheets.size { order.has(at) and @has_settled_all(sheets[at]) }
}

fn GridSearch.try_sheet(edit self, sheet: Sheet) {
  proved require @has_sheet(sheet)
  claim @follows(old self) and @has_settled_all(sheet)

  _held = improve(edit @best, @surveys, sheet)
  @ceilings_held = proof_only(@ceilings_held and _held)
}

// The best alignment so far.
pub fn GridSearch.alignment(self) -> Alignment {
  claim if @ceilings_held and @is_finished() { @has_best(result) }

  if @best.pairs == 0 {
    Alignment.unmoved()
  } else {
    @best.trial.alignment(@turns[@best.trial.turn])
  }
}

// The arithmetic is the C module's, step for step, so that it rounds the same way.
pub fn turns_about_center(points: [Point], directions: [Point]) -> List<Alignment> {
  var center = vec2(0.0, 0.0)
  for point in points {
    center += vec2(point.x / F64(points.size), point.y / F64(points.size))
  }

  directions.map(direction => {
    turn = Alignment { cosine: direction.x, sine: direction.y, shift: vec2(0.0, 0.0) }
    Alignment { ..turn, shift: center - turn.apply(center) }
  })
}

// A rectangle of shifts, in whole meters.
data Shifts { west: Int, south: Int, columns: Size, rows: Size }
  where 0 < columns <= window_columns and 0 < rows <= window_rows

// One alignment of the grid. Trials are ordered as the old search tries them.
data Trial { turn: Size, north: Int, east: Int }

Trial is Ordered

fn Trial.alignment(self, turn: Alignment) -> Alignment {
  Alignment { ..turn, shift: turn.shift + vec2(F64(@east), F64(@north)) }
}

// A trial that pairs at most `ceiling` trees.
data Hope { trial: Trial, ceiling: Int }

data Score { trial: Trial, pairs: Size, total_squared: F64 }

fn Score.none_yet() -> Score {
  Score { trial: Trial { turn: 0, north: 0, east: 0 }, pairs: 0, total_squared: 0.0 }
}

simd fn Score.new(surveys: Surveys, turn: Alignment, trial: Trial) -> Score {
  claim result.trial == trial

  alignment = trial.alignment(turn)
  var pairs = 0, total_squared = 0.0
  Pairing.of_all(surveys, alignment).each_pair((tree, slot) => {
    pairs += 1
    partner = alignment.apply(surveys.later.stand.cells.points[slot])
    total_squared += distance_squared(surveys.earlier.positions[tree], partner)
  })

  Score { trial, pairs, total_squared }
}

fn Score.beats(self, other: Score) -> Bool {
  claim if @pairs != other.pairs { result == (@pairs > other.pairs) }

  (-@pairs, @total_squared, @trial) < (-other.pairs, other.total_squared, other.trial)
}

// The fewest pairs with which a trial could beat this one.
fn Score.bar(self) -> Int { max(@pairs, 1) }

// One turn with a rectangle of shifts. Each ceiling is the number of later trees that the shift
// lays on the halo.
type Sheet {
  turn: Alignment,
  shifts: Shifts,
  ceilings: [[u32; window_columns]; window_rows],
  peak: Hope,
}

fn Sheet.new(surveys: Surveys, halo: Halo, turn: Alignment, number: Size, shifts: Shifts) -> Sheet {
  claim identical(result.turn, turn)
    and result.shifts == shifts
    and result.peak.trial.turn == number
  claim result.has_its_peak()

  first = Trial { turn: number, north: shifts.south, east: shifts.west }
  ceilings = count_on_halo(halo, surveys.later.stand.cells.points, first.alignment(turn))
  var peak = Hope { trial: first, ceiling: 0 }
  sheet = Sheet { turn, shifts, ceilings, peak }
  for row in 0..shifts.rows {
    for column in 0..shifts.columns {
      invariant sheet.has(peak.trial)
      invariant every done in 0..row {
        every other in 0..shifts.columns { ceilings[done][other] <= peak.ceiling }
      }

      invariant every done in 0..column { ceilings[row][done] <= peak.ceiling }

      hope = sheet.hope(row, column)
      if hope.ceiling > peak.ceiling { peak = hope }
    }
  }

  Sheet { ..sheet, peak }
}

inline fn Sheet.hope(self, row: Size, column: Size) -> Hope {
  trial = Trial { ..@peak.trial, north: @shifts.south + row, east: @shifts.west + column }
  Hope { trial, ceiling: @ceilings[row][column] }
}

const trees_at_once = 256

simd fn count_on_halo(
  halo: Halo,
  trees: [Point],
  alignment: Alignment,
) -> [[u32; window_columns]; window_rows] {
  var tally = Tally.new<window_rows>()
  var words = List.filled(trees_at_once, u32(0)), columns = List.filled(trees_at_once, u32(0))
  for some_trees in trees.chunks(trees_at_once) {
    for at, tree in some_trees {
      corner = halo.corner(alignment.apply(tree))
      (words[at], columns[at]) = (corner.word, corner.column)
    }

    var first = 0
    while first < some_trees.size {
      var batch = [[u32(0); window_rows]; batch_size]
      for at in 0..batch_size {
        if first + at < some_trees.size {
          batch[at] = halo.window(Corner { word: words[first + at], column: columns[first + at] })
        }
      }

      tally.add(batch)
      first += batch_size
    }
  }

  tally.counts()
}

// Replaces `best` with the sheet's best trial, if that beats it. For proofs, this and the next
// return whether each ceiling that they relied on was high enough.
fn improve(edit best: Score, surveys: Surveys, sheet: Sheet) -> ProofOnly<Bool> {
  proved require sheet.has_its_peak()
  proved require if best.pairs > 0 and sheet.has(best.trial) { best.is_true(surveys, sheet.turn) }
  claim best.is_as_good_as(old best)
  claim identical(best, old best) or (sheet.has(best.trial) and best.is_true(surveys, sheet.turn))
  claim if result {
    every trial: Trial {
      if sheet.has(trial) { best.is_unbeaten_by(trial, surveys, sheet.turn) }
    }
  }

  spec var held = sheet.ceilings_hold(surveys)
  if sheet.peak.ceiling < best.bar() { return proof_only(held) }
  if best.pairs == 0 { best = Score(surveys, sheet.turn, sheet.peak.trial) }

  var hopes = sheet.hopes_against(best)
  while not hopes.is_empty() {
    invariant best.is_as_good_as(old best)
    invariant every hope in hopes {
      sheet.has(hope.trial) and (not held or hope.holds(surveys, sheet.turn))
    }

    invariant every trial: Trial {
      if held and sheet.has(trial) {
        best.is_unbeaten_by(trial, surveys, sheet.turn) or has_trial(hopes, trial)
      }
    }

    _closeup_held = try_closeup(edit best, surveys, sheet.turn, edit hopes)
    spec held = held and _closeup_held
  }

  proof_only(held)
}

// Returns the other trials whose ceilings are high enough to beat this one.
fn Sheet.hopes_against(self, best: Score) -> List<Hope> {
  claim every hope in result { @has(hope.trial) and hope.ceiling == @ceiling(hope.trial) }
  claim every trial: Trial {
    if @has(trial) and @ceiling(trial) >= best.bar() and trial != best.trial {
      has_trial(result, trial)
    }
  }

  var hopes = List<Hope>()
  for row in 0..@shifts.rows {
    for column in 0..@shifts.columns {
      invariant every trial: Trial {
        if @has(trial)
            and @ceiling(trial) >= best.bar()
            and trial != best.trial
            and (trial.north < @shifts.south + row
              or (trial.north == @shifts.south + row and trial.east < @shifts.west + column)) {
          has_trial(hopes, trial)
        }
      }

      hope = @hope(row, column)
      if hope.ceiling >= best.bar() and hope.trial != best.trial { hopes.push(hope) }
    }
  }

  hopes
}

// Settles the hopes of one closeup, and drops any others that can no longer win.
fn try_closeup(
  edit best: Score,
  surveys: Surveys,
  turn: Alignment,
  edit hopes: List<Hope>,
) -> ProofOnly<Bool> {
  claim best.is_as_good_as(old best)
  claim identical(best, old best)
    or (has_trial(old hopes, best.trial) and best.is_true(surveys, turn))
  claim every hope in hopes { (old hopes).has(hope) }
  claim every hope in old hopes {
    if result and hope.holds(surveys, turn) {
      hopes.has(hope) or best.is_unbeaten_by(hope.trial, surveys, turn)
    }
  }

  corner = closeup_corner(hopes)
  near = hopes.filter(hope => hope.trial.steps_from(corner) is not none)
  lowered = lower_ceilings(surveys, turn, corner, near, best.bar())
  score_highest_first(edit best, surveys, turn, lowered)
  spec held = every hope in lowered { hope.holds(surveys, turn) }
  prove every at, hope in near {
    lowered[at].trial == hope.trial and (not held or best.is_unbeaten_by(hope.trial, surveys, turn))
  }

  hopes.retain(hope => hope.ceiling >= best.bar() and hope.trial.steps_from(corner) is none)
  proof_only(held)
}

// Trials with the same ceiling are scored side by side, until the rest can't win.
fn score_highest_first(edit best: Score, surveys: Surveys, turn: Alignment, hopes: [Hope]) {
  claim best.is_as_good_as(old best)
  claim identical(best, old best) or (has_trial(hopes, best.trial) and best.is_true(surveys, turn))
  claim every hope in hopes {
    if hope.holds(surveys, turn) { best.is_unbeaten_by(hope.trial, surveys, turn) }
  }

  ranked = hopes.sorted_by(hope => -hope.ceiling)
  var start: Size = 0
  while start < ranked.size and ranked[start].ceiling >= best.bar() {
    invariant every at in 0..start { best.is_unbeaten_by(ranked[at].trial, surveys, turn) }

    rest = ranked[start..]
    count = rest.find_where(hope => hope.ceiling < rest[0].ceiling) else rest.size
    score_each(edit best, surveys, turn, rest[..count])
    start += count
  }
}

fn score_each(edit best: Score, surveys: Surveys, turn: Alignment, hopes: [Hope]) {
  claim best.is_as_good_as(old best)
  claim identical(best, old best) or (has_trial(hopes, best.trial) and best.is_true(surveys, turn))
  claim every hope in hopes { best.is_unbeaten_by(hope.trial, surveys, turn) }

  scores = parallel.map(hopes, hope => Score(surveys, turn, hope.trial))
  for at, score in scores {
    invariant every done in 0..at { best.is_unbeaten_by(hopes[done].trial, surveys, turn) }

    if score.beats(best) { best = score }
  }
}

// Returns the southwest corner of a closeup that has at least one of these, which are in order.
fn closeup_corner(hopes: [Hope]) -> Trial {
  var corner = hopes[0].trial
  for hope in hopes {
    if hope.trial.north < corner.north + closeup_side {
      corner.east = min(corner.east, hope.trial.east)
    }
  }

  corner
}

fn Trial.steps_from(self, corner: Trial) -> (Step, Step)? {
  (try Step.of(@east - corner.east), try Step.of(@north - corner.north))
}

fn lower_ceilings(
  surveys: Surveys,
  turn: Alignment,
  corner: Trial,
  hopes: [Hope],
  bar: Int,
) -> List<Hope> {
  claim result.size == hopes.size and every at, hope in hopes { result[at].trial == hope.trial }

  steps = hopes.map(hope => hope.trial.steps_from(corner) else panic("it's in the closeup"))
  var last_east: Step = 0, last_north: Step = 0
  for (east, north) in steps {
    (last_east, last_north) = (max(last_east, east), max(last_north, north))
  }

  closeup = Closeup(surveys, corner.alignment(turn), last_east, last_north)
  parallel.filled_by(hopes.size, at => {
    (trial, (east, north)) = (hopes[at].trial, steps[at])
    Hope { trial, ceiling: closeup.ceiling(surveys, trial.alignment(turn), east, north, bar) }
  })
}
