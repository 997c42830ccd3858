// The text report's account of one case: what its faults change, its temperatures, its heaters and
// the unit's heat paths.
import printf
import ./faults
import ./heat_paths { Inflow, Route }
import ./heater_duty
import ./model { Model }
import ./network { Heater, Network }
import ./steady { State }
import ./study { Finding }
import ./wording { fixed, section }

// `nominal` is the finding with no fault but a given one, for comparison.
pub fn write(model: Model, finding: Finding, nominal: Finding) -> Text {
  var text = "\n== {model.case_name(finding.case)}: {finding.verdict.label} ==\n"
  for fault in model.faults_acting_in(finding.case) {
    if fault.description.is_blank() { continue }
    text.add("{fault.name}: {printf.replace_control_chars(fault.description)}\n")
  }

  match finding.solution {
    :unconverged(obstacle) => text.add("There's no solution: {obstacle.message(model.network)}.\n")
    :converged(state) => {
      network = model.solved_network(finding.case, finding.shown)
      text.add(changes(model, finding, network))
      text.add(temperatures(model, state, nominal))
      text.add(heaters(network, state))
      text.add(paths(network, state, model.unit))
    }
  }

  text
}

fn changes(model: Model, finding: Finding, network: Network) -> Text {
  var rows = List<[Text; 2]>()
  for change in model.faults_acting_in(finding.case).flat_map(fault => fault.changes) {
    before = faults.value_of(model.network, change.quantity)
    after = faults.value_of(network, change.quantity)
    rows.push_unique([change.quantity.name(), "from {before} to {after}"])
  }

  section("Changes", rows)
}

fn temperatures(model: Model, state: State, nominal: Finding) -> Text {
  rows = List.filled_by(model.network.parts.size, part => {
    celsius = state.celsius(part)
    usual = match nominal.solution {
      :converged(without) => "nominal {fixed(without.celsius(part))} °C"
      :unconverged(_) => "nominal undecided"
    }

    checks = model.observed.filter(range => range.part == part).map(range => {
      result = if range.has(celsius) { "fits" } else { wording.miss(range.miss_k(celsius)) }
      "observed {wording.range(range)}: {result}"
    })

    [model.network.parts[part].name, "{fixed(celsius)} °C", usual, checks.join("; ")]
  })

  section("Temperatures", rows, [:left, :right])
}

fn heaters(network: Network, state: State) -> Text {
  rows = List.filled_by(network.heaters.size, index => {
    heater = network.heaters[index]
    duty = state.duties[index]
    [heater.name, wording.watts(heater.mean_power_w(duty)), activity(heater, duty)]
  })

  section("Heaters", rows, [:left, :right])
}

fn activity(heater: Heater, duty: F64) -> Text {
  cause = if heater.control is :thermostat { "" } else { " (stuck)" }
  match heater_duty.activity(heater, duty) {
    :off => if heater.power_w == 0.0 { "off (no power)" } else { "off{cause}" }
    :cycling => "cycling, on {wording.duty(duty)} of the time"
    :fully_on => "fully on{cause}"
  }
}

fn paths(network: Network, state: State, unit: Size) -> Text {
  budget = heat_paths.budget(network, state, unit)
  inflows = budget.inflows.map(inflow => (inflow.route.watts, origin(network, inflow)))
  outflows = budget.outflows.map(route => (route.watts, chain(network, route)))
  path_table("Heat into {network.name(unit)}", inflows, budget.other_in_w)
    + path_table("Heat out of {network.name(unit)}", outflows, budget.other_out_w)
}

fn path_table(heading: Str, take amounts: List<(F64, Text)>, other_w: F64) -> Text {
  if amounts.is_empty() { return "" }
  total_w = amounts.sum(((watts, _)) => watts) + other_w
  if heat_paths.reaches(other_w, min(0.005, 0.005 * total_w)) {
    amounts.push((other_w, "smaller paths"))
  }

  rows = amounts.map(((watts, text)) => {
    [wording.watts(watts), "{(watts / total_w * 100.0).to_fixed(0)}%", text]
  })

  section(heading, rows, [:right, :right])
}

fn origin(network: Network, inflow: Inflow) -> Text {
  if inflow.route.hops.is_empty() { return inflow.source.name }
  "{inflow.source.name}: {chain(network, inflow.route)}"
}

fn chain(network: Network, route: Route) -> Text {
  var text = copy network.name(route.hops[0].from)
  for hop in route.hops {
    text.add(" -[{wording.watts(hop.watts)}]-> {network.name(hop.to)}")
  }

  text
}
