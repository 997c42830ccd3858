// Solves every case, and judges it against the observations.
part study/meaning

import parallel
import ./case_solver { CaseSolver, Solution, is_steady_in }
import ./cases { Case }
import ./model { Model, Observation }
import ./sizing { Sizing, sizings_of }
import ./steady { State }
import ./trials { Choice, Grid, Reading, Side, Trial, gap_end, is_trial }

pub table Verdict | label: Str {
  consistent      | "consistent"
  undecided       | "undecided"
  ruled_out       | "ruled out"
}

pub type Finding {
  pub readonly case: Case,
  pub readonly shown: Trial,
  pub readonly solution: Solution,  // The shown trial's, unless an open gap is in the way.
  pub readonly verdict: Verdict,
  pub readonly sizings: List<Sizing>,
}

pub fn run(model: Model, max_iterations: Int) -> List<Finding> {
  // Each suspect and each permitted pair has exactly one finding, and nothing else has any.
  claim every case: Case {
    result.count(finding => finding.case == case)
      == if cases.is_permitted(case, model.faults.size, model.exclusions.groups, model.given) {
        1
      } else {
        0
      }
  }

  // No finding combines two faults that the engineers said can't both be present.
  claim every finding in result {
    if finding.case is :pair(first, second) {
      every group in model.exclusions.groups { not (group.has(first) and group.has(second)) }
    }
  }

  // Nor does one have the given fault a second time, or a fault that can't be present with it.
  claim every finding in result {
    if model.given is some(given) {
      every fault in finding.case.faults() {
        fault != given
          and every group in model.exclusions.groups { not (group.has(fault) and group.has(given)) }
      }
    }
  }

  // A case is consistent exactly if its solution is inside every range, and undecided exactly if it
  // has an obstacle in place of one. So it's only ruled out by a converged temperature that misses.
  claim every finding in result {
    (finding.verdict is :consistent)
      == (finding.solution is :converged(state) and is_inside_all(state, model.observed))
  }

  claim every finding in result {
    (finding.verdict is :undecided) == (finding.solution is :unconverged(_))
  }

  // A converged state has passed the check of the heat balance, with all of that case's faults and
  // any given one.
  claim every finding in result { is_checked(finding, model) }

  // So what `examine` claims of a case's trials and gaps holds for every finding.
  claim every finding in result {
    identical(finding, examine(CaseSolver {
      model,
      case: finding.case,
      plan: steady.plan_for(model.network),
      max_iterations,
    }))
  }

  plan = steady.plan_for(model.network)
  listed = cases.list(model.faults.size, model.exclusions, model.given)
  findings = parallel.map(listed, case => examine(CaseSolver { model, case, plan, max_iterations }))
  prove findings.map(finding => finding.case) == listed
  findings
}

fn examine(solver: CaseSolver) -> Finding {
  claim result.case == solver.case
  claim result.verdict == judge(result.solution, solver.model.observed)
  claim is_checked(result, solver.model)
  claim shows_own_trial(result, solver)

  // A trial that fits is never overlooked, and a case that's in doubt is never ruled out.
  claim every trial: Trial {
    if fits_at(solver, trial) { result.verdict is :consistent }
  }

  claim every trial: Trial {
    if is_in_doubt_at(solver, trial) { result.verdict is not :ruled_out }
  }

  CaseSolver { model, case, .. } = solver
  var choice = Choice { trial: Trial {} }, sizings = List<Sizing>()
  if model.size_counts(case).has_sweep() {
    grid = try_all_sizes(solver)
    choice = grid.choose()
    sizings = sizings_of(model.faults_in(case), grid, choice.trial)
  }

  solution: Solution = if choice.is_at_open_gap {
    :unconverged(:open_gap)
  } else {
    solver.solve(choice.trial)
  }

  Finding { case, shown: choice.trial, verdict: judge(solution, model.observed), solution, sizings }
}

fn try_all_sizes(solver: CaseSolver) -> Grid {
  claim result.counts == solver.model.size_counts(solver.case)
  claim every trial: Trial {
    if is_trial(trial, result.counts) {
      is_reading_of(result.reading_spec(trial), solver.solve(trial), solver.model.observed)
    }
  }

  // The readings tell a fit and an open gap just as the solutions would.
  claim every trial: Trial {
    if is_trial(trial, result.counts) { result.is_consistent_spec(trial) == fits_at(solver, trial) }
  }

  claim every near: Trial {
    result.starts_open_gap_spec(near) == is_gap_open(solver, near)
  }

  CaseSolver { model, case, .. } = solver
  counts = model.size_counts(case)
  readings = parallel.filled_by(counts.first, first => {
    parallel.filled_by(counts.second, second => {
      reading_of(solver.solve(Trial { first, second }), model.observed)
    })
  })

  does_second_lead = case is :pair(a, b) and model.faults[b].name < model.faults[a].name
  Grid { counts, does_second_lead, readings }
}

fn reading_of(solution: Solution, observed: [Observation]) -> Reading? {
  claim is_reading_of(result, solution, observed)

  :converged(state) = solution else return none
  margins_k = observed.map(range => range.margin_k(state.celsius(range.part)))
  Reading {
    margin_k: margins_k.min() else panic("a model has an observation"),
    sides: observed.map(range => range.side(state.celsius(range.part))),
  }
}

fn judge(solution: Solution, observed: [Observation]) -> Verdict {
  :converged(state) = solution else return :undecided
  is_consistent = observed.all(range => range.has(state.celsius(range.part)))
  if is_consistent { :consistent } else { :ruled_out }
}
