// Finds a network's steady state, by Newton's method on the fourth-power heat balance.
import ./elimination { Column, Coupling, Plan }
import ./network { Heater, Network, absolute_zero_c, to_kelvin, tolerance_k }
import ./temperature { Temperature }
import ./thermostats { Thermostats }

const first_guess_k = 293.15

const max_imbalance_fraction = 1e-12
const max_idle_imbalance_w = 1e-12

// A temperature for each node, and for each heater the fraction of the time that it's on.
pub data State { temperatures: List<Temperature>, duties: List<F64> = [] }

pub type NoState = isolated(part: Size) | out_of_iterations | overflowed | failed_check

// A temperature as it's reported and judged. It's rounded to a millionth of a degree, so that the
// solver's last digits can't put a part that's exactly at the end of a range outside it.
pub fn State.celsius(self, node: Size) -> F64 {
  (@temperatures[node].kelvin + absolute_zero_c).round_to(6)
}

// The plan suits any network that has the same parts and links, whatever their values.
pub fn plan_for(network: Network) -> Plan {
  inner = network.links.filter(link => network.is_part(link.from) and network.is_part(link.to))
  Plan(network.parts.size, inner.map(link => (link.from, link.to)))
}

pub fn solve(network: Network, plan: Plan, max_iterations: Int) -> State fails NoState {
  // This is checked on every call. Nothing about the steps that lead to it is proved.
  claim if succeeds { is_steady(network, result) }

  if network.isolated_part() is some(part) { fail NoState.isolated(part) }
  state = iterate(network, plan, max_iterations)
  if not is_steady(network, state) { fail NoState.failed_check }
  state
}

// Whether every boundary is at its temperature, every heater obeys its thermostat, and the heat
// balances at every part.
pub fn is_steady(network: Network, state: State) -> Bool {
  for index, boundary in network.boundaries {
    kelvin = state.temperatures[network.parts.size + index].kelvin
    if kelvin != to_kelvin(boundary.temperature_c) { return false }
  }

  for index, heater in network.heaters {
    kelvin = state.temperatures[heater.part].kelvin
    if not is_obedient(heater, kelvin, state.duties[index]) { return false }
  }

  allowed_w = allowed_imbalances_w(network, state.temperatures)
  for part, surplus in network.surpluses_w(state.temperatures, state.duties) {
    is_balanced = surplus.is_finite() and surplus.abs() <= allowed_w[part]
    if not (is_balanced and state.temperatures[part].kelvin >= 0.0) { return false }
  }

  true
}

// How far from balancing each node may be. A link adds a tiny fraction of its flow. In case it has
// none, it also adds what the tolerance between its ends would drive, but only up to a limit, since
// across a rigid joint that could be any amount of heat.
fn allowed_imbalances_w(network: Network, temperatures: [Temperature]) -> List<F64> {
  var allowed_w = List.filled(network.node_count(), 0.0)
  for link in network.links {
    warmer = max(temperatures[link.from].kelvin, temperatures[link.to].kelvin)
    idle_w = min(link.slope_w_k(warmer) * tolerance_k(warmer), max_idle_imbalance_w)
    slack_w = max_imbalance_fraction * link.flow_w(temperatures).abs() + idle_w
    allowed_w[link.from] += slack_w
    allowed_w[link.to] += slack_w
  }

  allowed_w
}

fn is_obedient(heater: Heater, kelvin: F64, duty: F64) -> Bool {
  if heater.power_w == 0.0 { return duty == 0.0 }
  (setpoint_k, slack) = (to_kelvin(heater.setpoint_c), tolerance_k(kelvin))
  match heater.control {
    :stuck_on => duty == 1.0
    :stuck_off => duty == 0.0
    :thermostat => 0.0 <= duty <= 1.0
      and (duty == 0.0 or kelvin <= setpoint_k + slack)
      and (duty == 1.0 or kelvin >= setpoint_k - slack)
  }
}

// Takes Newton steps until the heat balances, then corrects the guesses about the heaters, and goes
// on until they're all right.
fn iterate(network: Network, plan: Plan, max_iterations: Int) -> State fails NoState {
  known_k = known_kelvins(network)
  var temperatures = known_k.map(kelvin => Temperature(kelvin else first_guess_k))
  var thermostats = Thermostats(network)
  for _ in 0..max_iterations {
    var is_fixed = known_k.map(kelvin => kelvin is not none)
    thermostats.hold(edit temperatures, edit is_fixed)
    var duties = thermostats.full_duties(network)
    changes = newton_step(network, plan, temperatures, duties, is_fixed)
    if not move_toward(edit temperatures, changes) { continue }

    // After a step that's too small to matter, the heat across a rigid joint may still be wrong.
    surpluses_w = network.surpluses_w(temperatures, duties)
    allowed_w = allowed_imbalances_w(network, temperatures)
    is_balanced = every part, surplus in surpluses_w {
      is_fixed[part] or surplus.abs() <= allowed_w[part]
    }

    if not is_balanced or thermostats.correct(temperatures, surpluses_w) { continue }

    thermostats.add_cycling(surpluses_w, allowed_w, edit duties)
    return State { temperatures, duties }
  }

  fail NoState.out_of_iterations
}

// The temperatures that need no solving. Newton steps would never bring a frozen part all the way
// to 0 K, and on the way its radiation would become too weak for a float to show beside a joint.
fn known_kelvins(network: Network) -> List<F64?> {
  is_frozen = network.frozen_nodes()
  parts: List<F64?> =
    List.filled_by(network.parts.size, part => if is_frozen[part] { 0.0 } else { none })
  parts + network.boundaries.map(boundary => some(to_kelvin(boundary.temperature_c)))
}

// Solves the heat balance, made linear around these temperatures, for the change in each part.
fn newton_step(
  network: Network,
  plan: Plan,
  temperatures: [Temperature],
  duties: [F64],
  is_fixed: [Bool],
) -> List<F64> {
  var columns = List.filled(network.parts.size, Column {})
  for link in network.links {
    for (near, far) in [(link.from, link.to), (link.to, link.from)] {
      if is_fixed[near] { continue }
      weight = link.slope_w_k(temperatures[near].kelvin)
      if is_fixed[far] {
        columns[near].leak += weight
      } else {
        columns[near].couplings.push(Coupling { to: far, weight })
      }
    }
  }

  // The equation of a part whose temperature is fixed says that it doesn't change.
  var surpluses_w = network.surpluses_w(temperatures, duties)
  for part in 0..network.parts.size {
    if is_fixed[part] {
      columns[part].leak = 1.0
      surpluses_w[part] = 0.0
    }
  }

  plan.solve(columns, surpluses_w)
}

// Takes a Newton step, and returns whether it was small enough to stop. Far from the answer a
// fourth power makes the step overshoot, so no temperature may do more than halve or double.
fn move_toward(edit temperatures: [Temperature], changes: [F64]) -> Bool fails NoState {
  var is_settled = true
  for part, change in changes {
    if not change.is_finite() { fail NoState.overflowed }
    kelvin = temperatures[part].kelvin
    if change.abs() > tolerance_k(kelvin) { is_settled = false }
    temperatures[part] = temperatures[part].plus(change.clamp(-kelvin / 2.0, kelvin))
  }

  is_settled
}
