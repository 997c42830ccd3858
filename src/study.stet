// Solves every case, and judges it against the observations.
part study/meaning

import parallel
import ./cases { Case }
import ./elimination { Plan }
import ./faults { OutOfRange, SizedFault }
import ./model { Model, Observation }
import ./network { Network }
import ./sizing { Sizing, sizings_of }
import ./steady { NoState, State }
import ./trials { Choice, Grid, Reading, Side, Trial, gap_end, is_trial }

pub type Obstacle = impossible(OutOfRange) | no_state(NoState) | open_gap
pub type Solution = converged(State) | unconverged(Obstacle)

pub table Verdict | label: Str {
  consistent      | "consistent"
  undecided       | "undecided"
  ruled_out       | "ruled out"
}

pub type Finding {
  pub readonly case: Case,
  pub readonly shown: Trial,
  pub readonly solution: Solution,  // The shown trial's, unless an open gap is in the way.
  pub readonly verdict: Verdict,
  pub readonly sizings: List<Sizing>,
}

pub fn run(model: Model, max_iterations: Int) -> List<Finding> {
  // Each suspect and each permitted pair has exactly one finding, and nothing else has any.
  claim every case: Case {
    result.count(finding => finding.case == case)
      == if cases.is_permitted(case, model.faults.size, model.exclusions.groups, model.given) {
        1
      } else {
        0
      }
  }

  // No finding combines two faults that the engineers said can't both be present.
  claim every finding in result {
    if finding.case is :pair(first, second) {
      every group in model.exclusions.groups { not (group.has(first) and group.has(second)) }
    }
  }

  // Nor does one have the given fault a second time, or a fault that can't be present with it.
  claim every finding in result {
    if model.given is some(given) {
      every fault in finding.case.faults() {
        fault != given
          and every group in model.exclusions.groups { not (group.has(fault) and group.has(given)) }
      }
    }
  }

  // A case is consistent exactly if its solution is inside every range, and undecided exactly if it
  // has an obstacle in place of one.
  claim every finding in result {
    (finding.verdict is :consistent)
      == (finding.solution is :converged(state) and is_inside_all(state, model.observed))
  }

  claim every finding in result {
    (finding.verdict is :undecided) == (finding.solution is :unconverged(_))
  }

  // A case is never dismissed without a converged temperature that misses a range.
  claim every finding in result {
    if finding.verdict is :ruled_out {
      finding.solution is :converged(state) and not is_inside_all(state, model.observed)
    }
  }

  // A converged state has passed the check of the heat balance, with all of that case's faults and
  // any given one.
  claim every finding in result {
    if finding.solution is :converged(state) {
      is_steady_in(model, finding.case, finding.shown, state)
    }
  }

  // So what `examine` claims of a case's trials and gaps holds for every finding.
  claim every finding in result {
    identical(finding, examine(model, finding.case, steady.plan_for(model.network), max_iterations))
  }

  plan = steady.plan_for(model.network)
  listed = cases.list(model.faults.size, model.exclusions, model.given)
  findings = parallel.map(listed, case => examine(model, case, plan, max_iterations))
  prove findings.map(finding => finding.case) == listed
  findings
}

fn examine(model: Model, case: Case, plan: Plan, max_iterations: Int) -> Finding {
  spec counts = model.size_counts(case)
  claim result.case == case and result.verdict == judge(result.solution, model.observed)
  claim if result.solution is :converged(state) { is_steady_in(model, case, result.shown, state) }

  // A case shows one of its own trials, and has its solution unless a gap is really open there.
  claim is_trial(result.shown, counts)
  claim if result.solution is :unconverged(:open_gap) {
    gap_end(result.shown, counts) is some(far)
      and not is_closed(
        solve(model, case, result.shown, plan, max_iterations),
        solve(model, case, Trial { ..result.shown, first: far.first }, plan, max_iterations),
        solve(model, case, Trial { ..result.shown, second: far.second }, plan, max_iterations),
        solve(model, case, far, plan, max_iterations),
        model.observed,
      )
  } else {
    identical(result.solution, solve(model, case, result.shown, plan, max_iterations))
  }

  // A trial that fits is never overlooked.
  claim every trial: Trial {
    if is_trial(trial, counts)
        and is_fit(solve(model, case, trial, plan, max_iterations), model.observed) {
      result.verdict is :consistent
    }
  }

  // A case is never ruled out while a trial is undecided or a gap is open.
  claim every trial: Trial {
    if result.verdict is :ruled_out and is_trial(trial, counts) {
      solve(model, case, trial, plan, max_iterations) is :converged(_)
    }
  }

  claim every near: Trial {
    if result.verdict is :ruled_out and gap_end(near, counts) is some(far) {
      is_closed(
        solve(model, case, near, plan, max_iterations),
        solve(model, case, Trial { ..near, first: far.first }, plan, max_iterations),
        solve(model, case, Trial { ..near, second: far.second }, plan, max_iterations),
        solve(model, case, far, plan, max_iterations),
        model.observed,
      )
    }
  }

  var choice = Choice { trial: Trial {} }, sizings = List<Sizing>()
  if model.size_counts(case).has_sweep() {
    grid = try_all_sizes(model, case, plan, max_iterations)

    // The readings tell an open gap just as the solutions would.
    prove every near: Trial {
      if gap_end(near, counts) is some(far) {
        grid.starts_open_gap_spec(near) != is_closed(
          solve(model, case, near, plan, max_iterations),
          solve(model, case, Trial { ..near, first: far.first }, plan, max_iterations),
          solve(model, case, Trial { ..near, second: far.second }, plan, max_iterations),
          solve(model, case, far, plan, max_iterations),
          model.observed,
        )
      }
    }

    choice = grid.choose()
    sizings = sizings_of(model.faults_in(case), grid, choice.trial)
  }

  solution: Solution = if choice.is_at_open_gap {
    :unconverged(:open_gap)
  } else {
    solve(model, case, choice.trial, plan, max_iterations)
  }

  Finding { case, shown: choice.trial, verdict: judge(solution, model.observed), solution, sizings }
}

fn try_all_sizes(model: Model, case: Case, plan: Plan, max_iterations: Int) -> Grid {
  claim result.counts == model.size_counts(case)
  claim every trial: Trial {
    if is_trial(trial, result.counts) {
      is_reading_of(
        result.reading_spec(trial),
        solve(model, case, trial, plan, max_iterations),
        model.observed,
      )
    }
  }

  counts = model.size_counts(case)
  readings = parallel.filled_by(counts.first, first => {
    parallel.filled_by(counts.second, second => {
      reading_of(solve(model, case, Trial { first, second }, plan, max_iterations), model.observed)
    })
  })

  does_second_lead = case is :pair(a, b) and model.faults[b].name < model.faults[a].name
  Grid { counts, does_second_lead, readings }
}

fn reading_of(solution: Solution, observed: [Observation]) -> Reading? {
  claim is_reading_of(result, solution, observed)

  :converged(state) = solution else return none
  margins_k = observed.map(range => range.margin_k(state.celsius(range.part)))
  Reading {
    margin_k: margins_k.min() else panic("a model has an observation"),
    sides: observed.map(range => range.side(state.celsius(range.part))),
  }
}

fn solve(model: Model, case: Case, trial: Trial, plan: Plan, max_iterations: Int) -> Solution {
  claim if result is :converged(state) { is_steady_in(model, case, trial, state) }
  claim result is not :unconverged(:open_gap)

  network = model.network_in(case, trial) catch e { return :unconverged(:impossible(e)) }
  state = steady.solve(network, plan, max_iterations) catch e { return :unconverged(:no_state(e)) }
  :converged(state)
}

fn judge(solution: Solution, observed: [Observation]) -> Verdict {
  :converged(state) = solution else return :undecided
  is_consistent = observed.all(range => range.has(state.celsius(range.part)))
  if is_consistent { :consistent } else { :ruled_out }
}

pub fn Obstacle.message(self, network: Network) -> Text {
  match self {
    :impossible(value) => value.message()
    :no_state(:isolated(part)) => "{network.name(part)} has no heat path to a boundary"
    :no_state(:out_of_iterations) => "it didn't converge within --max-iterations"
    :no_state(:overflowed) => "its numbers are too large or too small to solve"
    :no_state(:failed_check) => "the solver's answer failed the check of the heat balance"
    :open_gap => "a fit may lie between sizes, so try a smaller step"
  }
}
