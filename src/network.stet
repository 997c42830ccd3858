// A thermal network, and the heat that flows in it at given temperatures.
//
// Its nodes are numbered with the parts first and the boundaries after them.
import graph
import ./temperature { Temperature }

const stefan_boltzmann = 5.670374419e-8  // W/(m² K⁴)
pub const absolute_zero_c = -273.15

pub data Part { name: Text, power_w: F64 = 0.0, sunlit_area_m2: F64 = 0.0, absorptivity: F64 = 1.0 }

// Something whose temperature is fixed, such as deep space.
pub data Boundary { name: Text, temperature_c: F64 }

pub data Link { from: Size, to: Size, conductance_w_k: F64 = 0.0, radiation_m2: F64 = 0.0 }

pub type Control = thermostat | stuck_on | stuck_off

// Its thermostat senses the part that it heats.
pub data Heater {
  name: Text,
  part: Size,
  power_w: F64,
  setpoint_c: F64,
  control: Control = :thermostat,
}

// The heat that it gives if it's on for this fraction of the time.
pub fn Heater.mean_power_w(self, duty: F64) -> F64 { duty * @power_w }

pub fn Heater.can_come_on(self) -> Bool {
  @power_w > 0.0 and match @control {
    :thermostat => @setpoint_c > absolute_zero_c
    :stuck_on => true
    :stuck_off => false
  }
}

pub data Network {
  solar_flux_w_m2: F64,
  parts: List<Part>,
  boundaries: List<Boundary>,
  links: List<Link>,
  heaters: List<Heater> = [],
}

pub fn to_kelvin(celsius: F64) -> F64 { celsius - absolute_zero_c }

// A change of temperature that's too small to matter. The second term is the rounding of a float.
pub fn tolerance_k(kelvin: F64) -> F64 { 1e-9 + 1e-14 * kelvin }

pub fn Network.node_count(self) -> Size { @parts.size + @boundaries.size }

pub fn Network.is_part(self, node: Size) -> Bool { node < @parts.size }

pub fn Network.name(self, node: Size) -> Str {
  if @is_part(node) { @parts[node].name } else { @boundaries[node - @parts.size].name }
}

pub fn Network.sunlight_w(self, part: Size) -> F64 {
  @solar_flux_w_m2 * @parts[part].sunlit_area_m2 * @parts[part].absorptivity
}

fn Link.carries_heat(self) -> Bool { @conductance_w_k > 0.0 or @radiation_m2 > 0.0 }

// The heat that flows from `from` to `to`, which is negative if it goes the other way. The
// difference of fourth powers is factored, so that it's accurate for close temperatures.
pub fn Link.flow_w(self, temperatures: [Temperature]) -> F64 {
  (a, b) = (temperatures[@from].kelvin, temperatures[@to].kelvin)
  drop_k = temperatures[@from].minus(temperatures[@to])
  drop_k * (@conductance_w_k + stefan_boltzmann * @radiation_m2 * (a + b) * (a * a + b * b))
}

// How much more heat leaves an end that's at this temperature, for each kelvin that it warms.
pub fn Link.slope_w_k(self, kelvin: F64) -> F64 {
  @conductance_w_k + 4.0 * stefan_boltzmann * @radiation_m2 * kelvin * kelvin * kelvin
}

// For each part, the heat that it gains less the heat that it loses. A heater's duty is the
// fraction of the time that it's on.
pub fn Network.surpluses_w(self, temperatures: [Temperature], duties: [F64]) -> List<F64> {
  var surpluses = List.filled_by(@parts.size, part => @parts[part].power_w + @sunlight_w(part))
  for index, heater in @heaters { surpluses[heater.part] += heater.mean_power_w(duties[index]) }
  for link in @links {
    flow = link.flow_w(temperatures)
    if @is_part(link.from) { surpluses[link.from] -= flow }
    if @is_part(link.to) { surpluses[link.to] += flow }
  }

  surpluses
}

// The first part whose heat can't reach a boundary, and which therefore has no steady temperature.
pub fn Network.isolated_part(self) -> Size? {
  var groups = graph.UnionFind.new()
  outside = @parts.size
  for link in @links {
    if link.carries_heat() {
      _ = groups.union(min(link.from, outside), min(link.to, outside))
    }
  }

  for part in 0..@parts.size {
    if groups.find(part) != groups.find(outside) { return part }
  }

  none
}

// For each node, whether it's at absolute zero because no heat can reach it.
pub fn Network.frozen_nodes(self) -> List<Bool> {
  is_sink = List.filled(@parts.size, false)
    + @boundaries.map(boundary => boundary.temperature_c == absolute_zero_c)
  var groups = graph.UnionFind.new()
  for link in @links {
    if link.carries_heat() and not is_sink[link.from] and not is_sink[link.to] {
      _ = groups.union(link.from, link.to)
    }
  }

  var warm = Set<Int>()
  for node in 0..@node_count() {
    is_source = if @is_part(node) {
      @parts[node].power_w + @sunlight_w(node) > 0.0
    } else {
      not is_sink[node]
    }

    if is_source { warm.add(groups.find(node)) }
  }

  for heater in @heaters {
    if heater.can_come_on() { warm.add(groups.find(heater.part)) }
  }

  List.filled_by(@node_count(), node => not warm.has(groups.find(node)))
}
