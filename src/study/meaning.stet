// What trials, gaps and verdicts mean, in the terms that the claims use.
part of study

spec fn is_inside_all(state: State, observed: [Observation]) -> Bool {
  every range in observed { range.min_c <= state.celsius(range.part) <= range.max_c }
}

spec fn is_fit(solution: Solution, observed: [Observation]) -> Bool {
  solution is :converged(state) and is_inside_all(state, observed)
}

// The side on which a solution misses a range. It's none if it's inside, or didn't converge.
spec fn miss(solution: Solution, range: Observation) -> Side? {
  :converged(state) = solution else return none
  if range.min_c <= state.celsius(range.part) <= range.max_c { return none }
  if state.celsius(range.part) < range.min_c { :below } else { :above }
}

// Whether a gap's corners all miss one and the same range on the same side. With one sweep, each of
// its two trials is given twice.
spec fn is_closed(
  a: Solution,
  b: Solution,
  c: Solution,
  d: Solution,
  observed: [Observation],
) -> Bool {
  any range in observed {
    miss(a, range) is some(side)
      and miss(b, range) == side
      and miss(c, range) == side
      and miss(d, range) == side
  }
}

spec fn is_reading_of(reading: Reading?, solution: Solution, observed: [Observation]) -> Bool {
  some(Reading { sides, .. }) = reading else return solution is :unconverged(_)
  solution is :converged(_)
    and sides.size == observed.size
    and every at, range in observed { sides[at] == (miss(solution, range) else :inside) }
}

// It lists the faults itself, so that the claims fail if `network_in` leaves one out.
fn is_steady_in(model: Model, case: Case, trial: Trial, state: State) -> Bool {
  own: List<SizedFault> = match case {
    :nominal => []
    :single(fault) => [model.faults[fault].at_size(trial.first)]
    :pair(first, second) => [
      model.faults[first].at_size(trial.first),
      model.faults[second].at_size(trial.second),
    ]
  }

  present = if model.given is some(given) { [model.faults[given].at_size(0)] + own } else { own }
  steady.is_steady(faults.apply(model.network, present), state) catch _ { false }
}
