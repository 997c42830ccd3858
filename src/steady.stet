// Finds a network's steady state, by Newton's method on the fourth-power heat balance.
import ./elimination { Column, Coupling, Plan }
import ./network { Network, absolute_zero_c, to_kelvin }

const first_guess_k = 293.15

pub data State { kelvins: List<F64> }

pub type NoState = isolated(part: Size) | out_of_iterations | overflowed | failed_check

// A temperature as it's reported and judged. It's rounded to a millionth of a degree, so that the
// solver's last digits can't put a part that's exactly at the end of a range outside it.
pub fn State.celsius(self, node: Size) -> F64 { (@kelvins[node] + absolute_zero_c).round_to(6) }

// The plan suits any network that has the same parts and links, whatever their values.
pub fn plan_for(network: Network) -> Plan {
  inner = network.links.filter(link => network.is_part(link.from) and network.is_part(link.to))
  Plan(network.parts.size, inner.map(link => (link.from, link.to)))
}

pub fn solve(network: Network, plan: Plan, max_iterations: Int) -> State fails NoState {
  // This is checked on every call. Nothing about the steps that lead to it is proved.
  claim if succeeds { is_steady(network, result) }

  if network.isolated_part() is some(part) { fail NoState.isolated(part) }
  state = iterate(network, plan, max_iterations)
  if not is_steady(network, state) { fail NoState.failed_check }
  state
}

// A change of temperature that's too small to matter. The second term is the rounding of a float.
fn tolerance_k(kelvin: F64) -> F64 { 1e-9 + 1e-14 * kelvin }

// Whether every part is within the tolerance of the temperature at which its heat would balance.
pub fn is_steady(network: Network, state: State) -> Bool {
  var allowed_w = List.filled(network.node_count(), 0.0)
  for link in network.links {
    warmer = max(state.kelvins[link.from], state.kelvins[link.to])
    slack = link.slope_w_k(warmer) * tolerance_k(warmer)
    allowed_w[link.from] += slack
    allowed_w[link.to] += slack
  }

  for part, surplus in network.surpluses_w(state.kelvins) {
    is_balanced = surplus.is_finite() and surplus.abs() <= allowed_w[part]
    if not (is_balanced and state.kelvins[part] >= 0.0) { return false }
  }

  true
}

fn iterate(network: Network, plan: Plan, max_iterations: Int) -> State fails NoState {
  var kelvins = List.filled(network.parts.size, first_guess_k)
  for boundary in network.boundaries { kelvins.push(to_kelvin(boundary.temperature_c)) }
  for _ in 0..max_iterations {
    changes = plan.solve(columns(network, kelvins), network.surpluses_w(kelvins))
    if move_toward(edit kelvins, changes) { return State { kelvins } }
  }

  fail NoState.out_of_iterations
}

// The heat balance, made linear around these temperatures.
fn columns(network: Network, kelvins: [F64]) -> List<Column> {
  var result = List.filled(network.parts.size, Column {})
  for link in network.links {
    for (near, far) in [(link.from, link.to), (link.to, link.from)] {
      if not network.is_part(near) { continue }
      weight = link.slope_w_k(kelvins[near])
      if network.is_part(far) {
        result[near].couplings.push(Coupling { to: far, weight })
      } else {
        result[near].leak += weight
      }
    }
  }

  result
}

// Takes a Newton step, and returns whether it was small enough to stop. Far from the answer a
// fourth power makes the step overshoot, so no temperature may do more than halve or double.
fn move_toward(edit kelvins: [F64], changes: [F64]) -> Bool fails NoState {
  var is_settled = true
  for part, change in changes {
    if not change.is_finite() { fail NoState.overflowed }
    kelvin = kelvins[part]
    if change.abs() > tolerance_k(kelvin) { is_settled = false }
    kelvins[part] = (kelvin + change).clamp(kelvin / 2.0, kelvin * 2.0)
  }

  is_settled
}
