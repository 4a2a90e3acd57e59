// The terms of the proof that the search drops no trial that could win, unless a ceiling is too
// low.
part of grid

// The old search's rule. The alignment is that of a trial which no other beats: by more pairs, then
// by closer ones, and then by coming first. If no trial pairs anything, nothing is moved.
pub spec fn is_best_of_grid(
  alignment: Alignment,
  surveys: Surveys,
  turns: [Alignment],
  max_shift: Int,
) -> Bool {
  opaque

  any best: Score {
    is_chosen = if best.pairs == 0 {
      identical(alignment, Alignment.unmoved())
    } else {
      best.trial.is_in_grid(turns, max_shift)
        and best.is_true(surveys, turns[best.trial.turn])
        and identical(alignment, best.trial.alignment(turns[best.trial.turn]))
    }

    is_chosen and every trial: Trial {
      if trial.is_in_grid(turns, max_shift) {
        best.is_unbeaten_by(trial, surveys, turns[trial.turn])
      }
    }
  }
}

spec fn Trial.is_in_grid(self, turns: [Alignment], max_shift: Int) -> Bool {
  @turn < turns.size and -max_shift <= @north <= max_shift and -max_shift <= @east <= max_shift
}

pub spec fn GridSearch.is_of(self, surveys: Surveys, turns: [Alignment], max_shift: Int) -> Bool {
  identical(@surveys, surveys) and identical(@turns[..], turns) and @max_shift == max_shift
}

pub spec fn GridSearch.has_best(self, alignment: Alignment) -> Bool {
  is_best_of_grid(alignment, @surveys, @turns, @max_shift)
}

pub spec fn GridSearch.is_finished(self) -> Bool {
  every trial: Trial { @has_settled(trial) }
}

// It's the same search, further on.
pub spec fn GridSearch.follows(self, earlier: GridSearch) -> Bool {
  @is_of(earlier.surveys, earlier.turns, earlier.max_shift) and every trial: Trial {
    if earlier.has_settled(trial) { @has_settled(trial) }
  }
}

pub spec fn GridSearch.is_every_turn(self, numbers: [Size]) -> Bool {
  every turn in 0..@turns.size { numbers.has(turn) }
}

pub spec fn GridSearch.has_tried(self, numbers: [Size]) -> Bool {
  every trial: Trial {
    if numbers.has(trial.turn) { @has_settled(trial) }
  }
}

spec fn GridSearch.has(self, trial: Trial) -> Bool { trial.is_in_grid(@turns, @max_shift) }

// The trial doesn't beat the best so far, unless a ceiling was too low.
spec fn GridSearch.has_settled(self, trial: Trial) -> Bool {
  opaque

  if @ceilings_held and @has(trial) { @best.is_unbeaten_by(trial, @surveys, @turns[trial.turn]) }
}

spec fn GridSearch.has_settled_all(self, sheet: Sheet) -> Bool {
  every trial: Trial {
    if sheet.has(trial) { @has_settled(trial) }
  }
}

spec fn GridSearch.has_sheet(self, sheet: Sheet) -> Bool {
  number = sheet.peak.trial.turn
  number < @turns.size
    and identical(sheet.turn, @turns[number])
    and sheet.shifts.are_within(@max_shift)
    and sheet.has_its_peak()
}

// To a proof, this is none if scoring the trial would panic.
fn known_score(surveys: Surveys, turn: Alignment, trial: Trial) -> Score? {
  claim if result is some(score) { score.trial == trial }

  Score(surveys, turn, trial)
}

// It's what scoring its trial in full gives.
spec fn Score.is_true(self, surveys: Surveys, turn: Alignment) -> Bool {
  known_score(surveys, turn, @trial) is some(score) and identical(score, self)
}

// As in the old search, a trial that pairs nothing never wins.
spec fn Score.is_unbeaten_by(self, trial: Trial, surveys: Surveys, turn: Alignment) -> Bool {
  if known_score(surveys, turn, trial) returns some(rival) {
    rival.pairs == 0 or not rival.beats(self)
  }
}

spec fn Score.is_as_good_as(self, other: Score) -> Bool {
  other.pairs == 0 or identical(self, other) or @beats(other)
}

spec fn is_ceiling(ceiling: Int, trial: Trial, surveys: Surveys, turn: Alignment) -> Bool {
  if known_score(surveys, turn, trial) returns some(score) { score.pairs <= ceiling }
}

spec fn Hope.holds(self, surveys: Surveys, turn: Alignment) -> Bool {
  is_ceiling(@ceiling, @trial, surveys, turn)
}

spec fn has_trial(hopes: [Hope], trial: Trial) -> Bool {
  any hope in hopes { hope.trial == trial }
}

spec fn Shifts.has(self, trial: Trial) -> Bool {
  @south <= trial.north < @south + @rows and @west <= trial.east < @west + @columns
}

spec fn Shifts.are_within(self, max_shift: Int) -> Bool {
  -max_shift <= min(@west, @south) and max(@west + @columns, @south + @rows) <= max_shift + 1
}

spec fn Sheet.has(self, trial: Trial) -> Bool {
  trial.turn == @peak.trial.turn and @shifts.has(trial)
}

spec fn Sheet.ceiling(self, trial: Trial) -> Int {
  require @has(trial)

  Int(@ceilings[trial.north - @shifts.south][trial.east - @shifts.west])
}

spec fn Sheet.has_its_peak(self) -> Bool {
  @has(@peak.trial) and every trial: Trial {
    if @has(trial) { @ceiling(trial) <= @peak.ceiling }
  }
}

spec fn Sheet.ceilings_hold(self, surveys: Surveys) -> Bool {
  every trial: Trial {
    if @has(trial) { is_ceiling(@ceiling(trial), trial, surveys, @turn) }
  }
}
