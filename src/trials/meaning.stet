// What trials and gaps mean, in the terms that the claims use. A method whose name ends in `_spec`
// says what the one without that ending has to return.
part of trials

pub spec fn is_trial(trial: Trial, counts: SizeCounts) -> Bool {
  trial.first < counts.first and trial.second < counts.second
}

// The last trial of the gap that starts at `near`, if one does.
pub spec fn gap_end(near: Trial, counts: SizeCounts) -> Trial? {
  if not is_trial(near, counts) { return none }
  (has_row, has_column) = (near.first + 1 < counts.first, near.second + 1 < counts.second)
  if has_row and has_column {
    return Trial { first: near.first + 1, second: near.second + 1 }
  }

  if has_row and counts.second == 1 { return Trial { ..near, first: near.first + 1 } }
  if has_column and counts.first == 1 { return Trial { ..near, second: near.second + 1 } }
  none
}

pub spec fn Grid.reading_spec(self, trial: Trial) -> Reading? {
  if trial.first >= @readings.size or trial.second >= @readings[trial.first].size { return none }
  @readings[trial.first][trial.second]
}

pub spec fn Grid.is_consistent_spec(self, trial: Trial) -> Bool {
  @reading_spec(trial) is some(reading) and every side in reading.sides { side is :inside }
}

pub spec fn Grid.starts_open_gap_spec(self, near: Trial) -> Bool {
  far = gap_end(near, @counts) else return false
  not miss_alike(
    @reading_spec(near),
    @reading_spec(Trial { ..near, first: far.first }),
    @reading_spec(Trial { ..near, second: far.second }),
    @reading_spec(far),
  )
}

spec fn miss_alike(a: Reading?, b: Reading?, c: Reading?, d: Reading?) -> Bool {
  a is some(reading) and any range, side in reading.sides {
    side is not :inside
      and has_side(b, range, side)
      and has_side(c, range, side)
      and has_side(d, range, side)
  }
}

spec fn has_side(reading: Reading?, range: Int, side: Side) -> Bool {
  reading is some(found) and found.sides.get(range) == side
}
