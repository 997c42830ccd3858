// Random networks whose flows are known on paper, for trying a rule about heat at its very edge.
import random
import ../heat_paths { Source }
import ../network { Boundary, Heater, Link, Network, Part }
import ../on_paper

// A power of two digits, from 10 µW to 99 W.
pub fn random_watts(edit rng: random.Rng) -> F64 {
  F64.from_decimal(rng.between(10, 99), -rng.below(7))
}

// An amount just below, at or just above one that meets a rule exactly, and whether it counts as
// reaching that one. Those that don't are 2 or more parts in a billion below it.
pub fn near_edge(edit rng: random.Rng, edge_w: F64) -> (F64, Bool) {
  (factor, does_reach) = [
    (0.999, false),
    (0.999999998, false),
    (0.9999999995, true),
    (1.0, true),
    (1.000000002, true),
  ][rng.below(5)]
  (on_paper.product(edge_w, factor), does_reach)
}

// Parts in a line, from the last to the first and then to a wall. All that's before a link has to
// cross it, so each flow is known on paper, whatever the links are.
pub fn random_chain(edit rng: random.Rng, part_count: Size) -> Network {
  Network {
    solar_flux_w_m2: 1000.0,
    parts: List.filled(part_count, Part { name: "part" }),
    boundaries: [Boundary { name: "wall", temperature_c: F64(rng.between(-270, 50)) }],
    links: List.filled_by(part_count, from => Link {
      from,
      to: if from == 0 { part_count } else { from - 1 },
      conductance_w_k: F64.from_decimal(rng.between(1, 99), rng.between(-2, 6)),
      radiation_m2: if rng.chance(0.5) { rng.float() } else { 0.0 },
    }),
  }
}

// Gives a part this much heat from a source of its own, of any kind.
pub fn add_source(edit rng: random.Rng, edit network: Network, part: Size, watts: F64) -> Source {
  match rng.below(3) {
    0 => {
      network.parts[part].power_w = watts
      :dissipation
    }
    1 => {
      network.parts[part].sunlit_area_m2 = on_paper.product(watts, 0.0025)
      network.parts[part].absorptivity = 0.4
      :sunlight
    }
    else => {
      network.heaters.push(Heater { name: "heater", part, power_w: watts, setpoint_c: 1e5 })
      :heaters
    }
  }
}
