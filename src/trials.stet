// The trials of a case that has a sweep, and which of them the case shows.

// For each fault of a case, a position in its sizes. It's 0 where there's no sweep, or no fault.
pub data Trial { first: Size = 0, second: Size = 0 }

pub fn Trial.positions(self) -> [Size; 2] { [@first, @second] }

pub type Side = below | inside | above

// What's kept of a trial that converged, with a side for each observed range. A case may have over
// ten thousand trials, so their temperatures would take too much memory.
pub data Reading { margin_k: F64, sides: List<Side> }

pub data Grid {
  first_count: Size,
  second_count: Size,
  does_second_lead: Bool,          // Whether trials are ordered first by the second fault's size.
  readings: List<List<Reading?>>,  // A row for each size of the first fault.
}

// The trial that a case shows. Unless it's at an open gap, the case has that trial's verdict.
pub data Choice { trial: Trial, is_at_open_gap: Bool = false }

pub fn Grid.choose(self) -> Choice {
  claim is_trial(result.trial, @counts())
  claim if result.is_at_open_gap and @counts() != (1, 1) { @is_open_at(result.trial) }

  // A consistent trial comes before an undecided one, and that before an open gap.
  claim every trial: Trial {
    if is_trial(trial, @counts()) and @is_fit_at(trial) {
      @is_fit_at(result.trial) and not result.is_at_open_gap
    }
  }

  claim every trial: Trial {
    if is_trial(trial, @counts()) and @at(trial) is none {
      (@is_fit_at(result.trial) or @at(result.trial) is none) and not result.is_at_open_gap
    }
  }

  claim every trial: Trial {
    if @is_open_at(trial) {
      @is_fit_at(result.trial) or @at(result.trial) is none or result.is_at_open_gap
    }
  }

  trials = @in_order()
  if @with_greatest_margin(trials.filter(trial => @is_consistent(trial))) is some(trial) {
    return Choice { trial }
  }

  if trials.first_where(trial => @reading(trial) is none) is some(trial) { return Choice { trial } }
  if trials.first_where(trial => @starts_open_gap(trial)) is some(trial) {
    return Choice { trial, is_at_open_gap: true }
  }

  Choice { trial: @with_greatest_margin(trials) else panic("a case has a trial") }
}

// For each of the two faults, whether each of its sizes is in a consistent trial.
pub fn Grid.fits(self) -> [List<Bool>; 2] {
  consistent = @in_order().filter(trial => @is_consistent(trial))
  [
    List.filled_by(@first_count, at => consistent.any(trial => trial.first == at)),
    List.filled_by(@second_count, at => consistent.any(trial => trial.second == at)),
  ]
}

fn Grid.in_order(self) -> List<Trial> {
  claim every trial: Trial { result.has(trial) == is_trial(trial, @counts()) }

  var trials = List<Trial>()
  for first in 0..@first_count {
    for second in 0..@second_count {
      invariant every trial: Trial {
        trials.has(trial)
          == (is_trial(trial, @counts())
            and (trial.first < first or (trial.first == first and trial.second < second)))
      }

      trials.push(Trial { first, second })
    }
  }

  if @does_second_lead { trials.sort_by(trial => (trial.second, trial.first)) }
  trials
}

fn Grid.reading(self, trial: Trial) -> read Reading? { @readings[trial.first][trial.second] }

fn Grid.is_consistent(self, trial: Trial) -> Bool {
  claim result == @is_fit_at(trial)

  @reading(trial) is some(reading) and reading.sides.all(side => side is :inside)
}

fn Grid.converged(self, trial: Trial) -> read Reading {
  @reading(trial) else panic("an undecided trial has no margin and no gap")
}

// A tie goes to the earlier trial.
fn Grid.with_greatest_margin(self, trials: [Trial]) -> Trial? {
  trials.max_by(trial => @converged(trial).margin_k)
}

// A gap reaches from its first trial to the next size of each fault that's swept.
fn Grid.starts_open_gap(self, near: Trial) -> Bool {
  claim if is_trial(near, @counts()) and @counts() != (1, 1) { result == @is_open_at(near) }

  far = Trial {
    first: if @first_count > 1 { near.first + 1 } else { near.first },
    second: if @second_count > 1 { near.second + 1 } else { near.second },
  }

  if far.first == @first_count or far.second == @second_count { return false }
  others = [Trial { ..near, first: far.first }, Trial { ..near, second: far.second }, far]
  not any range, side in @converged(near).sides {
    side is not :inside and others.all(other => @converged(other).sides[range] == side)
  }
}

// `counts` is how many sizes each of the two faults has.
pub spec fn is_trial(trial: Trial, counts: (Size, Size)) -> Bool {
  trial.first < counts.0 and trial.second < counts.1
}

// The last trial of the gap that starts at `near`, if one does.
pub spec fn gap_end(near: Trial, counts: (Size, Size)) -> Trial? {
  if not is_trial(near, counts) { return none }
  (has_row, has_column) = (near.first + 1 < counts.0, near.second + 1 < counts.1)
  if has_row and has_column {
    return Trial { first: near.first + 1, second: near.second + 1 }
  }

  if has_row and counts.1 == 1 { return Trial { ..near, first: near.first + 1 } }
  if has_column and counts.0 == 1 { return Trial { ..near, second: near.second + 1 } }
  none
}

pub spec fn Grid.counts(self) -> (Size, Size) { (@first_count, @second_count) }

pub spec fn Grid.at(self, trial: Trial) -> Reading? {
  if trial.first >= @readings.size or trial.second >= @readings[trial.first].size { return none }
  @readings[trial.first][trial.second]
}

pub spec fn Grid.is_fit_at(self, trial: Trial) -> Bool {
  @at(trial) is some(reading) and every side in reading.sides { side is :inside }
}

pub spec fn Grid.is_open_at(self, near: Trial) -> Bool {
  far = gap_end(near, @counts()) else return false
  not miss_alike(
    @at(near),
    @at(Trial { ..near, first: far.first }),
    @at(Trial { ..near, second: far.second }),
    @at(far),
  )
}

pub spec fn miss_alike(a: Reading?, b: Reading?, c: Reading?, d: Reading?) -> Bool {
  a is some(reading) and any range, side in reading.sides {
    side is not :inside
      and has_side(b, range, side)
      and has_side(c, range, side)
      and has_side(d, range, side)
  }
}

spec fn has_side(reading: Reading?, range: Int, side: Side) -> Bool {
  reading is some(found) and found.sides.get(range) == side
}
