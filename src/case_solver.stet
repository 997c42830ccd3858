// Solves the trials of one case.
import ./cases { Case }
import ./elimination { Plan }
import ./faults { OutOfRange, SizedFault }
import ./model { Model }
import ./network { Network }
import ./steady { NoState, State }
import ./trials { Trial }

pub type Obstacle = impossible(OutOfRange) | no_state(NoState) | open_gap
pub type Solution = converged(State) | unconverged(Obstacle)

pub fn Obstacle.message(self, network: Network) -> Text {
  match self {
    :impossible(value) => value.message()
    :no_state(:isolated(part)) => "{network.name(part)} has no heat path to a boundary"
    :no_state(:out_of_iterations) => "it didn't converge within --max-iterations"
    :no_state(:overflowed) => "its numbers are too large or too small to solve"
    :no_state(:failed_check) => "the solver's answer failed the check of the heat balance"
    :open_gap => "a fit may lie between sizes, so try a smaller step"
  }
}

pub data CaseSolver { model: read Model, case: Case, plan: read Plan, max_iterations: Int }

pub fn CaseSolver.solve(self, trial: Trial) -> Solution {
  claim if result is :converged(state) { is_steady_in(@model, @case, trial, state) }
  claim result is not :unconverged(:open_gap)

  network = @model.network_in(@case, trial) catch e { return :unconverged(:impossible(e)) }
  state = steady.solve(network, @plan, @max_iterations) catch e {
    return :unconverged(:no_state(e))
  }

  :converged(state)
}

// Only claims call this. It lists the faults itself, so that they fail if `network_in` leaves one
// out.
pub fn is_steady_in(model: Model, case: Case, trial: Trial, state: State) -> Bool {
  own: List<SizedFault> = match case {
    :nominal => []
    :single(fault) => [model.faults[fault].at_size(trial.first)]
    :pair(first, second) => [
      model.faults[first].at_size(trial.first),
      model.faults[second].at_size(trial.second),
    ]
  }

  present = if model.given is some(given) { [model.faults[given].at_size(0)] + own } else { own }
  steady.is_steady(faults.apply(model.network, present), state) catch _ { false }
}
