// The trials of a case that has a sweep, and which of them the case shows.
part trials/meaning

// For each fault of a case, a position in its sizes. It's 0 where there's no sweep, or no fault.
pub data Trial { first: Size = 0, second: Size = 0 }

pub fn Trial.positions(self) -> [Size; 2] { [@first, @second] }

// For each fault of a case, how many sizes it has. It's 1 where there's no sweep, or no fault.
pub data SizeCounts { first: Size = 1, second: Size = 1 }

pub fn SizeCounts.has_sweep(self) -> Bool { @first != 1 or @second != 1 }

pub type Side = below | inside | above

// What's kept of a trial that converged, with a side for each observed range. A case may have over
// ten thousand trials, so their temperatures would take too much memory.
pub data Reading { margin_k: F64, sides: List<Side> }

pub data Grid {
  counts: SizeCounts,
  does_second_lead: Bool,          // Whether trials are ordered first by the second fault's size.
  readings: List<List<Reading?>>,  // A row for each size of the first fault.
}

// The trial that a case shows. Unless it's at an open gap, the case has that trial's verdict.
pub data Choice { trial: Trial, is_at_open_gap: Bool = false }

pub fn Grid.choose(self) -> Choice {
  claim is_trial(result.trial, @counts)
  claim if result.is_at_open_gap { @starts_open_gap_spec(result.trial) }

  // A consistent trial comes before an undecided one, and that before an open gap.
  claim every trial: Trial {
    if is_trial(trial, @counts) and @is_consistent_spec(trial) {
      @is_consistent_spec(result.trial) and not result.is_at_open_gap
    }
  }

  claim every trial: Trial {
    if is_trial(trial, @counts) and @reading_spec(trial) is none {
      (@is_consistent_spec(result.trial) or @reading_spec(result.trial) is none)
        and not result.is_at_open_gap
    }
  }

  claim every trial: Trial {
    if @starts_open_gap_spec(trial) {
      @is_consistent_spec(result.trial)
        or @reading_spec(result.trial) is none
        or result.is_at_open_gap
    }
  }

  trials = @in_order()
  if @with_greatest_margin(trials.filter(trial => @is_consistent(trial))) is some(trial) {
    return Choice { trial }
  }

  if trials.first_where(trial => @reading(trial) is none) is some(trial) { return Choice { trial } }
  if trials.first_where(trial => @starts_open_gap(trial)) is some(trial) {
    return Choice { trial, is_at_open_gap: true }
  }

  Choice { trial: @with_greatest_margin(trials) else panic("a case has a trial") }
}

// For each of the two faults, whether each of its sizes is in a consistent trial.
pub fn Grid.fits(self) -> [List<Bool>; 2] {
  consistent = @in_order().filter(trial => @is_consistent(trial))
  [
    List.filled_by(@counts.first, at => consistent.any(trial => trial.first == at)),
    List.filled_by(@counts.second, at => consistent.any(trial => trial.second == at)),
  ]
}

fn Grid.in_order(self) -> List<Trial> {
  claim every trial: Trial { result.has(trial) == is_trial(trial, @counts) }

  var trials = List<Trial>()
  for first in 0..@counts.first {
    for second in 0..@counts.second {
      invariant every trial: Trial {
        trials.has(trial)
          == (is_trial(trial, @counts)
            and (trial.first < first or (trial.first == first and trial.second < second)))
      }

      trials.push(Trial { first, second })
    }
  }

  if @does_second_lead { trials.sort_by(trial => (trial.second, trial.first)) }
  trials
}

fn Grid.reading(self, trial: Trial) -> read Reading? { @readings[trial.first][trial.second] }

fn Grid.is_consistent(self, trial: Trial) -> Bool {
  claim result == @is_consistent_spec(trial)

  @reading(trial) is some(reading) and reading.sides.all(side => side is :inside)
}

fn Grid.converged(self, trial: Trial) -> read Reading {
  @reading(trial) else panic("an undecided trial has no margin and no gap")
}

// A tie goes to the earlier trial.
fn Grid.with_greatest_margin(self, trials: [Trial]) -> Trial? {
  trials.max_by(trial => @converged(trial).margin_k)
}

// A gap reaches from its first trial to the next size of each fault that's swept.
fn Grid.starts_open_gap(self, near: Trial) -> Bool {
  claim if is_trial(near, @counts) { result == @starts_open_gap_spec(near) }

  if not @counts.has_sweep() { return false }
  far = Trial {
    first: if @counts.first > 1 { near.first + 1 } else { near.first },
    second: if @counts.second > 1 { near.second + 1 } else { near.second },
  }

  if far.first == @counts.first or far.second == @counts.second { return false }
  others = [Trial { ..near, first: far.first }, Trial { ..near, second: far.second }, far]
  not any range, side in @converged(near).sides {
    side is not :inside and others.all(other => @converged(other).sides[range] == side)
  }
}
