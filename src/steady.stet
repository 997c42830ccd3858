// Finds a network's steady state, by Newton's method on the fourth-power heat balance.
import graph
import ./elimination { Column, Coupling, Plan }
import ./network { Heater, Link, Network, absolute_zero_c, to_kelvin, tolerance_k }
import ./thermostats { Thermostats }

const first_guess_k = 293.15

// Rounding across a rigid joint may put its heaters out by this many watts, plus this fraction.
const max_imbalance_w = 0.001
const max_imbalance_fraction = 0.001

// A temperature for each node, and for each heater the fraction of the time that it's on.
pub data State { kelvins: List<F64>, duties: List<F64> = [] }

pub type NoState = isolated(part: Size) | out_of_iterations | overflowed | failed_check

// A temperature as it's reported and judged. It's rounded to a millionth of a degree, so that the
// solver's last digits can't put a part that's exactly at the end of a range outside it.
pub fn State.celsius(self, node: Size) -> F64 { (@kelvins[node] + absolute_zero_c).round_to(6) }

pub type Activity = off | cycling | fully_on

pub fn State.activity(self, heater: Size) -> Activity {
  duty = @duties[heater].round_to(9)
  if duty == 0.0 { :off } else if duty == 1.0 { :fully_on } else { :cycling }
}

// The plan suits any network that has the same parts and links, whatever their values.
pub fn plan_for(network: Network) -> Plan {
  inner = network.links.filter(link => network.is_part(link.from) and network.is_part(link.to))
  Plan(network.parts.size, inner.map(link => (link.from, link.to)))
}

pub fn solve(network: Network, plan: Plan, max_iterations: Int) -> State fails NoState {
  // This is checked on every call. Nothing about the steps that lead to it is proved.
  claim if succeeds { is_steady(network, result) }

  if network.isolated_part() is some(part) { fail NoState.isolated(part) }
  state = iterate(network, plan, max_iterations)
  if not is_steady(network, state) { fail NoState.failed_check }
  state
}

// Whether every heater obeys its thermostat, and every part and every rigid body is within the
// tolerance of the temperature at which its heat would balance.
pub fn is_steady(network: Network, state: State) -> Bool {
  for index, heater in network.heaters {
    if not is_obedient(heater, state.kelvins[heater.part], state.duties[index]) { return false }
  }

  var allowed_w = List.filled(network.node_count(), 0.0)
  for link in network.links {
    slack = slack_w(link, state)
    allowed_w[link.from] += slack
    allowed_w[link.to] += slack
  }

  surpluses_w = network.surpluses_w(state.kelvins, state.duties)
  for part, surplus in surpluses_w {
    is_balanced = surplus.is_finite() and surplus.abs() <= allowed_w[part]
    if not (is_balanced and state.kelvins[part] >= 0.0) { return false }
  }

  are_bodies_balanced(network, state, surpluses_w)
}

// The heat that a link can carry with no more than the tolerance between its ends.
fn slack_w(link: Link, state: State) -> F64 {
  warmer = max(state.kelvins[link.from], state.kelvins[link.to])
  link.slope_w_k(warmer) * tolerance_k(warmer)
}

// A joint is rigid if its slack could hide heat that matters. The parts at its ends then each seem
// to balance, even at the wrong temperature, so they also have to balance together, as one body.
fn are_bodies_balanced(network: Network, state: State, surpluses_w: [F64]) -> Bool {
  var bodies = graph.UnionFind.new()
  var allowed_w = List.filled(network.node_count(), max_imbalance_w)
  for link in network.links {
    slack = slack_w(link, state)
    if slack > max_imbalance_w and network.is_part(link.from) and network.is_part(link.to) {
      _ = bodies.union(link.from, link.to)
    } else {
      allowed_w[link.from] += slack
      allowed_w[link.to] += slack
    }
  }

  for index, heater in network.heaters {
    allowed_w[heater.part] += max_imbalance_fraction * state.duties[index] * heater.power_w
  }

  var totals = List.filled(network.parts.size, Balance {})
  for part, surplus in surpluses_w {
    edit total = totals[bodies.find(part)]
    total.surplus_w += surplus
    total.allowed_w += allowed_w[part]
  }

  totals.all(total => total.surplus_w.abs() <= total.allowed_w)
}

data Balance { surplus_w: F64 = 0.0, allowed_w: F64 = 0.0 }

fn is_obedient(heater: Heater, kelvin: F64, duty: F64) -> Bool {
  if heater.power_w == 0.0 { return duty == 0.0 }
  (setpoint_k, slack) = (to_kelvin(heater.setpoint_c), tolerance_k(kelvin))
  match heater.control {
    :stuck_on => duty == 1.0
    :stuck_off => duty == 0.0
    :thermostat => 0.0 <= duty <= 1.0
      and (duty == 0.0 or kelvin <= setpoint_k + slack)
      and (duty == 1.0 or kelvin >= setpoint_k - slack)
  }
}

// Takes Newton steps until the heat balances, then corrects the guesses about the heaters, and goes
// on until they're all right.
fn iterate(network: Network, plan: Plan, max_iterations: Int) -> State fails NoState {
  var kelvins = List.filled(network.parts.size, first_guess_k)
  for boundary in network.boundaries { kelvins.push(to_kelvin(boundary.temperature_c)) }
  var thermostats = Thermostats(network)
  for _ in 0..max_iterations {
    is_fixed = thermostats.hold(network, edit kelvins)
    var duties = thermostats.full_duties(network)
    changes = newton_step(network, plan, kelvins, duties, is_fixed)
    if not move_toward(edit kelvins, changes) { continue }

    surpluses_w = network.surpluses_w(kelvins, duties)
    if thermostats.correct(kelvins, surpluses_w) { continue }
    thermostats.add_cycling(surpluses_w, edit duties)
    return State { kelvins, duties }
  }

  fail NoState.out_of_iterations
}

// Solves the heat balance, made linear around these temperatures, for the change in each part.
fn newton_step(
  network: Network,
  plan: Plan,
  kelvins: [F64],
  duties: [F64],
  is_fixed: [Bool],
) -> List<F64> {
  var columns = List.filled(network.parts.size, Column {})
  for link in network.links {
    for (near, far) in [(link.from, link.to), (link.to, link.from)] {
      if is_fixed[near] { continue }
      weight = link.slope_w_k(kelvins[near])
      if is_fixed[far] {
        columns[near].leak += weight
      } else {
        columns[near].couplings.push(Coupling { to: far, weight })
      }
    }
  }

  // The equation of a part that's held at a setpoint says that it doesn't change.
  var surpluses_w = network.surpluses_w(kelvins, duties)
  for part in 0..network.parts.size {
    if is_fixed[part] {
      columns[part].leak = 1.0
      surpluses_w[part] = 0.0
    }
  }

  plan.solve(columns, surpluses_w)
}

// Takes a Newton step, and returns whether it was small enough to stop. Far from the answer a
// fourth power makes the step overshoot, so no temperature may do more than halve or double.
fn move_toward(edit kelvins: [F64], changes: [F64]) -> Bool fails NoState {
  var is_settled = true
  for part, change in changes {
    if not change.is_finite() { fail NoState.overflowed }
    kelvin = kelvins[part]
    if change.abs() > tolerance_k(kelvin) { is_settled = false }
    kelvins[part] = (kelvin + change).clamp(kelvin / 2.0, kelvin * 2.0)
  }

  is_settled
}
