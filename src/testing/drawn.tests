// Random inputs that several modules' tests share.
import random
import ../network { Boundary, Heater, Link, Network, Part }

// Between 10^low and 10^high, with each order of magnitude as likely as the next.
fn magnitude(edit rng: random.Rng, low: F64, high: F64) -> F64 {
  (10.0).pow(low + (high - low) * rng.float())
}

// Every part has a way to a boundary. Link values span `decades` on each side of a usual one.
pub fn random_network(edit rng: random.Rng, max_parts: Int, decades: F64) -> Network {
  size = rng.between(1, max_parts)
  var network = Network {
    solar_flux_w_m2: 1361.0,
    parts: [],
    boundaries: [
      Boundary { name: "space", temperature_c: if rng.chance(0.5) { -270.0 } else { -273.15 } },
      Boundary { name: "planet", temperature_c: -100.0 + 200.0 * rng.float() },
    ],
    links: [],
  }

  for part in 0..size {
    network.parts.push(Part {
      name: "part {part}",
      power_w: if rng.chance(0.5) { magnitude(edit rng, -1.0, 1.5) } else { 0.0 },
      sunlit_area_m2: if rng.chance(0.2) { 0.1 * rng.float() } else { 0.0 },
      absorptivity: rng.float(),
    })

    for _ in 0..rng.between(1, 3) {
      var link = Link { from: part, to: rng.between(part + 1, size + 1) }
      kind = rng.below(3)
      if kind != 0 {
        link.conductance_w_k = 0.3 * magnitude(edit rng, -decades, decades)
      }

      if kind != 1 {
        link.radiation_m2 = 0.05 * magnitude(edit rng, -decades, decades)
      }

      if rng.chance(0.5) { swap(edit link.from, edit link.to) }
      network.links.push(link)
    }
  }

  // There are few setpoints, so that they often tie.
  for _ in 0..rng.below(2 * size) {
    network.heaters.push(Heater {
      name: "heater",
      part: rng.below(size),
      power_w: magnitude(edit rng, 0.0, 2.0),
      setpoint_c: 10.0 * F64(rng.between(-3, 3)),
      control: match rng.below(10) {
        0 => :stuck_on
        1 => :stuck_off
        else => :thermostat
      },
    })
  }

  network
}

// Scales every power and link by one factor, down to a millionth, which changes no temperature.
pub fn shrunk(edit rng: random.Rng, take network: Network) -> Network {
  factor = magnitude(edit rng, -6.0, 0.0)
  network.solar_flux_w_m2 *= factor
  for edit part in network.parts { part.power_w *= factor }
  for edit heater in network.heaters { heater.power_w *= factor }
  for edit link in network.links {
    link.conductance_w_k *= factor
    link.radiation_m2 *= factor
  }

  network
}

// Cuts each part in two, shares its links and heaters between the halves, and joins them so rigidly
// that no temperature changes. In a network of n parts, the other half of part i is part n + i.
pub fn cut_and_joined(edit rng: random.Rng, whole: Network) -> Network {
  size = whole.parts.size
  var network = Network { ..whole, parts: whole.parts + List.filled(size, Part { name: "half" }) }
  for edit heater in network.heaters { heater.part = after_cut(edit rng, heater.part, size) }
  for edit link in network.links {
    link.from = after_cut(edit rng, link.from, size)
    link.to = after_cut(edit rng, link.to, size)
  }

  for part in 0..size {
    conductance_w_k = magnitude(edit rng, 11.0, 16.0)
    network.links.push(Link { from: part, to: size + part, conductance_w_k })
  }

  network
}

fn after_cut(edit rng: random.Rng, node: Size, part_count: Size) -> Size {
  if node >= part_count or rng.chance(0.5) { node + part_count } else { node }
}
