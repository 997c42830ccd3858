// A thermal network, and the heat that flows in it at given temperatures.
//
// Its nodes are numbered with the parts first and the boundaries after them.
import graph

const stefan_boltzmann = 5.670374419e-8  // W/(m² K⁴)
pub const absolute_zero_c = -273.15

pub data Part { name: Text, power_w: F64 = 0.0, sunlit_area_m2: F64 = 0.0, absorptivity: F64 = 1.0 }

// Something whose temperature is fixed, such as deep space.
pub data Boundary { name: Text, temperature_c: F64 }

pub data Link { from: Size, to: Size, conductance_w_k: F64 = 0.0, radiation_m2: F64 = 0.0 }

pub type Control = thermostat | stuck_on | stuck_off

// Its thermostat senses the part that it heats.
pub data Heater {
  name: Text,
  part: Size,
  power_w: F64,
  setpoint_c: F64,
  control: Control = :thermostat,
}

pub data Network {
  solar_flux_w_m2: F64,
  parts: List<Part>,
  boundaries: List<Boundary>,
  links: List<Link>,
  heaters: List<Heater> = [],
}

pub fn to_kelvin(celsius: F64) -> F64 { celsius - absolute_zero_c }

// A change of temperature that's too small to matter. The second term is the rounding of a float.
pub fn tolerance_k(kelvin: F64) -> F64 { 1e-9 + 1e-14 * kelvin }

pub fn Network.node_count(self) -> Size { @parts.size + @boundaries.size }

pub fn Network.is_part(self, node: Size) -> Bool { node < @parts.size }

pub fn Network.name(self, node: Size) -> Str {
  if @is_part(node) { @parts[node].name } else { @boundaries[node - @parts.size].name }
}

pub fn Network.sunlight_w(self, part: Size) -> F64 {
  @solar_flux_w_m2 * @parts[part].sunlit_area_m2 * @parts[part].absorptivity
}

// The heat that flows from `from` to `to`, which is negative if it goes the other way. The
// difference of fourth powers is factored, so that it's accurate for close temperatures.
pub fn Link.flow_w(self, kelvins: [F64]) -> F64 {
  (a, b) = (kelvins[@from], kelvins[@to])
  (a - b) * (@conductance_w_k + stefan_boltzmann * @radiation_m2 * (a + b) * (a * a + b * b))
}

// How much more heat leaves an end that's at this temperature, for each kelvin that it warms.
pub fn Link.slope_w_k(self, kelvin: F64) -> F64 {
  @conductance_w_k + 4.0 * stefan_boltzmann * @radiation_m2 * kelvin * kelvin * kelvin
}

// For each part, the heat that it gains less the heat that it loses. A heater's duty is the
// fraction of the time that it's on.
pub fn Network.surpluses_w(self, kelvins: [F64], duties: [F64]) -> List<F64> {
  var surpluses = List.filled_by(@parts.size, part => @parts[part].power_w + @sunlight_w(part))
  for index, heater in @heaters { surpluses[heater.part] += duties[index] * heater.power_w }
  for link in @links {
    flow = link.flow_w(kelvins)
    if @is_part(link.from) { surpluses[link.from] -= flow }
    if @is_part(link.to) { surpluses[link.to] += flow }
  }

  surpluses
}

// The first part whose heat can't reach a boundary, and which therefore has no steady temperature.
pub fn Network.isolated_part(self) -> Size? {
  var groups = graph.UnionFind.new()
  outside = @parts.size
  for link in @links {
    if link.conductance_w_k > 0.0 or link.radiation_m2 > 0.0 {
      _ = groups.union(min(link.from, outside), min(link.to, outside))
    }
  }

  for part in 0..@parts.size {
    if groups.find(part) != groups.find(outside) { return part }
  }

  none
}
