// What trials, gaps and verdicts mean, in the terms that the claims use.
part of study

// Any state that the finding shows has passed the check of the heat balance.
spec fn is_checked(finding: Finding, model: Model) -> Bool {
  :converged(state) = finding.solution else return true
  is_steady_in(model, finding.case, finding.shown, state)
}

// The finding shows one of its case's trials, and has its solution unless a gap is really open
// there.
spec fn shows_own_trial(finding: Finding, solver: CaseSolver) -> Bool {
  if not is_trial_of(solver, finding.shown) { return false }
  if finding.solution is :unconverged(:open_gap) { return is_gap_open(solver, finding.shown) }
  identical(finding.solution, solver.solve(finding.shown))
}

spec fn is_trial_of(solver: CaseSolver, trial: Trial) -> Bool {
  is_trial(trial, solver.model.size_counts(solver.case))
}

spec fn is_inside_all(state: State, observed: [Observation]) -> Bool {
  every range in observed { range.min_c <= state.celsius(range.part) <= range.max_c }
}

// Whether the case has this trial, and it converges inside every observed range.
spec fn fits_at(solver: CaseSolver, trial: Trial) -> Bool {
  is_trial_of(solver, trial)
    and solver.solve(trial) is :converged(state)
    and is_inside_all(state, solver.model.observed)
}

// Whether the case has this trial, and it doesn't converge or starts an open gap.
spec fn is_in_doubt_at(solver: CaseSolver, trial: Trial) -> Bool {
  is_trial_of(solver, trial)
    and (solver.solve(trial) is :unconverged(_) or is_gap_open(solver, trial))
}

// The side on which a solution misses a range. It's none if it's inside, or didn't converge.
spec fn miss(solution: Solution, range: Observation) -> Side? {
  :converged(state) = solution else return none
  if range.min_c <= state.celsius(range.part) <= range.max_c { return none }
  if state.celsius(range.part) < range.min_c { :below } else { :above }
}

// Whether a gap starts at this trial, and the solutions at its corners leave it open.
spec fn is_gap_open(solver: CaseSolver, near: Trial) -> Bool {
  far = gap_end(near, solver.model.size_counts(solver.case)) else return false
  not is_closed(
    solver.solve(near),
    solver.solve(Trial { ..near, first: far.first }),
    solver.solve(Trial { ..near, second: far.second }),
    solver.solve(far),
    solver.model.observed,
  )
}

// Whether a gap's corners all miss one and the same range on the same side. With one sweep, each of
// its two trials is given twice.
spec fn is_closed(
  a: Solution,
  b: Solution,
  c: Solution,
  d: Solution,
  observed: [Observation],
) -> Bool {
  any range in observed {
    miss(a, range) is some(side)
      and miss(b, range) == side
      and miss(c, range) == side
      and miss(d, range) == side
  }
}

spec fn is_reading_of(reading: Reading?, solution: Solution, observed: [Observation]) -> Bool {
  some(Reading { sides, .. }) = reading else return solution is :unconverged(_)
  solution is :converged(_)
    and sides.size == observed.size
    and every at, range in observed { sides[at] == (miss(solution, range) else :inside) }
}
