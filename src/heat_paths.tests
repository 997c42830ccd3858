import random
import ./model_file
import ./network { Link }
import ./on_paper
import ./temperature { Temperature }
import ./testing/drawn { cut_and_joined, random_network, shrunk }
import ./testing/drawn_edges { add_source, near_edge, random_chain, random_watts }
import ./testing/test_model { TestModel }

// The unit is at 20 °C. It has 5 W of its own, and gets 10 W of sunlight by way of the bracket. It
// loses 14 W through the plate, over two links, and 1 W through a cable.
const sample = TestModel(`
  {
    "unit": "unit",
    "solar_flux_w_m2": 1000,
    "parts": [
      {"name": "unit", "power_w": 5},
      {"name": "bracket", "power_w": 1},
      {"name": "panel", "sunlit_area_m2": 0.009},
      {"name": "plate"}
    ],
    "boundaries": [{"name": "wall", "temperature_c": 0}, {"name": "floor", "temperature_c": 0}],
    "links": [
      {"from": "panel", "to": "bracket", "conductance_w_k": 1},
      {"name": "joint", "from": "unit", "to": "bracket", "conductance_w_k": 1},
      {"from": "unit", "to": "plate", "conductance_w_k": 1},
      {"from": "plate", "to": "unit", "conductance_w_k": 0.4},
      {"from": "plate", "to": "floor", "conductance_w_k": 0.4},
      {"from": "plate", "to": "wall", "conductance_w_k": 1},
      {"from": "unit", "to": "wall", "conductance_w_k": 0.05}
    ],
    "observed": [{"part": "unit", "min_c": 0}]
  }
  `)

fn traced(model: TestModel) -> (Network, Budget) {
  network = model_file.parse(model.source()).network
  (network, budget(network, steady.solve(network, steady.plan_for(network), 100), 0))
}

fn Route.steps(self, network: Network) -> Text {
  @hops
    .map(hop => "{network.name(hop.from)} {hop.watts.round_to(6)} {network.name(hop.to)}")
    .join(", ")
}

test "heat is traced back to its source, past a part that adds only a little" {
  (network, found) = traced(sample)
  expect found.inflows.map(inflow => (inflow.source, inflow.route.watts.round_to(6)))
    == [(:sunlight, 10.0), (:dissipation, 5.0)]
  expect found.inflows[0].route.steps(network) == "panel 9 bracket, bracket 10 unit"
  expect found.other_in_w == 0.0
}

test "parallel links are one hop, the larger branch is followed and a small path is left over" {
  (network, found) = traced(sample)
  expect found.outflows.map(route => route.steps(network)) == ["unit 14 plate, plate 10 wall"]
  expect found.other_out_w.is_near(1.0, 1e-9)
}

test "a path is followed across a rigid joint, with the heat that really crosses it" {
  (network, found) = traced(sample.with_number("joint.conductance_w_k", each(1e12, 1e14, 1e16)))
  expect found.inflows.map(inflow => inflow.route.steps(network))
    == ["panel 9 bracket, bracket 10 unit", ""]
}

test "a warm boundary can be the source" {
  (network, found) = traced(sample.with_number("floor.temperature_c", 5000.0))
  expect found.inflows[0].source == :boundary
  expect network.name(found.inflows[0].route.hops[0].from) == "floor"
}

test "where no heat flows, there are no paths" {
  unpowered = sample.with_number("unit.power_w", 0.0).with_number("bracket.power_w", 0.0)
  (_, found) = traced(TestModel { ..unpowered, solar_flux_w_m2: 0.0 })
  expect found.inflows.is_empty() and found.outflows.is_empty()
}

// Whole kelvins make the flows exact, so that they can tie.
fn budget_at(kelvins: [F64]) -> Budget {
  budget(
    model_file.parse(sample.source()).network,
    State { temperatures: kelvins.map(kelvin => Temperature(kelvin)) },
    0,
  )
}

test "a path goes on past a part whose own source only equals the flow into it" {
  found = budget_at([300.0, 302.0, 303.0, 290.0, 280.0, 280.0])
  expect found.inflows[1].route.hops.map(hop => hop.watts) == [1.0, 2.0]
}

test "a path that carries exactly a tenth of the largest is shown" {
  found = budget_at([300.0, 350.0, 399.0, 290.0, 280.0, 280.0])
  expect found.inflows.map(inflow => inflow.route.watts) == [50.0, 5.0]
}

// The heat in a solved network, worked out without the code for flows and paths.
data PlainHeat {
  // What goes from each node to each other, or 0 if it goes the other way.
  between: List<List<F64>>,
  own: List<Map<Source, F64>>,  // What starts in each part.
}

fn PlainHeat.new(network: Network, state: State) -> PlainHeat {
  var between = List.filled(network.node_count(), List.filled(network.node_count(), 0.0))
  for link in network.links {
    for (from, to) in [(link.from, link.to), (link.to, link.from)] {
      (a, b) = (state.temperatures[from].kelvin, state.temperatures[to].kelvin)
      drop = state.temperatures[from].minus(state.temperatures[to])
      if drop <= 0.0 { continue }

      // Subtracting the fourth powers themselves would lose a nanowatt between two hot parts.
      fourths = drop * (a * a * a + a * a * b + a * b * b + b * b * b)
      between[from][to] += link.conductance_w_k * drop
        + 5.670374419e-8 * link.radiation_m2 * fourths
    }
  }

  var own = network.parts.map(part => Map.of_pairs([
    (Source.dissipation, part.power_w),
    (Source.sunlight, network.solar_flux_w_m2 * part.sunlit_area_m2 * part.absorptivity),
    (Source.heaters, 0.0),
  ]))
  for index, heater in network.heaters {
    own[heater.part][Source.heaters] += heater.power_w * state.duties[index]
  }

  PlainHeat { between, own }
}

fn PlainHeat.is_boundary(self, node: Size) -> Bool { node >= @own.size }

fn PlainHeat.into(self, node: Size) -> List<F64> { @between.map(row => row[node]) }

const rounding_w = 1e-9

fn largest_of(amounts: [F64]) -> F64 { amounts.max() else panic("there's an amount") }

fn expect_joined(heat: PlainHeat, hops: [Hop]) {
  for at, hop in hops {
    expect hop.watts > 0.0 and hop.watts.is_near(heat.between[hop.from][hop.to], rounding_w)
    if at > 0 {
      expect hops[at - 1].to == hop.from and not heat.is_boundary(hop.from)
    }
  }
}

// Solves a random network, and passes on the budget of each of its parts.
fn each_budget(seed: u32, check: fn(PlainHeat, Size, Budget)) {
  var rng = random.new(seed)
  network = random_network(edit rng, 12, 1.0)
  state = steady.solve(network, steady.plan_for(network), 1000)
  heat = PlainHeat(network, state)
  for part in 0..network.parts.size { check(heat, part, budget(network, state, part)) }
}

// One side of a budget shows the amounts that are at least a tenth of the largest, largest first.
fn expect_side(amounts: [F64], shown: [F64], other_w: F64) {
  least = max(largest_of(amounts) / 10.0, 1e-6)
  expected = amounts.filter(watts => least - watts <= least / 1e9).sorted_by(watts => -watts)
  expect shown.size == expected.size
  for at, watts in shown { expect watts.is_near(expected[at], rounding_w) }
  expect (shown.sum() + other_w).is_near(amounts.sum(), rounding_w)
}

test "each side of a budget has its dominant paths and adds up, and the sides agree" (seed: u32) {
  each_budget(seed, (heat, part, found) => {
    shown_in = found.inflows.map(inflow => inflow.route.watts)
    shown_out = found.outflows.map(route => route.watts)
    expect_side(heat.own[part].values() + heat.into(part), shown_in, found.other_in_w)
    expect_side(heat.between[part], shown_out, found.other_out_w)
    expect (shown_in.sum() + found.other_in_w).is_near(shown_out.sum() + found.other_out_w, 1e-6)
  })
}

test "a hop between two parts at over 4,000 K has the right watts" {
  each_budget(
    2533554579,
    (heat, _, found) => for route in found.outflows { expect_joined(heat, route.hops) },
  )
}

test "a path out is joined, and follows the largest flow to a boundary" (seed: u32) {
  each_budget(
    seed,
    (heat, part, found) => for route in found.outflows {
      hops = route.hops
      expect_joined(heat, hops)
      expect hops[0].from == part and hops[0].watts == route.watts
      expect heat.is_boundary(hops[hops.size - 1].to)
      for hop in hops[1..] {
        expect hop.watts.is_near(largest_of(heat.between[hop.from]), rounding_w)
      }
    },
  )
}

test "a path in is joined, and follows the largest flow back to its source" (seed: u32) {
  each_budget(
    seed,
    (heat, part, found) => for inflow in found.inflows {
      hops = inflow.route.hops
      last = hops.last() else {
        expect inflow.route.watts.is_near(heat.own[part][inflow.source], rounding_w)
        continue
      }

      expect_joined(heat, hops)
      expect last.to == part and last.watts == inflow.route.watts
      for hop in hops[..hops.size - 1] {
        gains = heat.own[hop.to].values() + heat.into(hop.to)
        expect hop.watts.is_near(largest_of(gains), rounding_w)
      }

      start = hops[0].from
      expect (inflow.source is :boundary) == heat.is_boundary(start)
      if not heat.is_boundary(start) {
        gains = heat.own[start].values() + heat.into(start)
        expect heat.own[start][inflow.source].is_near(largest_of(gains), rounding_w)
      }
    },
  )
}

test "across rigid joints, each budget balances and each path out reaches a boundary" (seed: u32) {
  var rng = random.new(seed)
  whole = random_network(edit rng, 8, 1.0)
  network = cut_and_joined(edit rng, shrunk(edit rng, whole))
  state = steady.solve(network, steady.plan_for(network), 1000)
  for part in 0..network.parts.size {
    found = budget(network, state, part)
    in_w = found.inflows.sum(inflow => inflow.route.watts) + found.other_in_w
    out_w = found.outflows.sum(route => route.watts) + found.other_out_w
    expect in_w.is_near(out_w, rounding_w + 1e-9 * out_w)
    for route in found.outflows {
      expect not network.is_part(route.hops[route.hops.size - 1].to)
    }
  }
}

// `near` has a watt of its own, and gets exactly one more from the heater.
const relayed = TestModel(`
  {
    "unit": "battery",
    "parts": [{"name": "battery"}, {"name": "near", "power_w": 1}, {"name": "far"}],
    "boundaries": [{"name": "wall", "temperature_c": 0}],
    "links": [
      {"name": "relay", "from": "far", "to": "near", "conductance_w_k": 0.3},
      {"from": "near", "to": "battery", "conductance_w_k": 1},
      {"from": "battery", "to": "wall", "conductance_w_k": 1}
    ],
    "heaters": [{"name": "h", "part": "far", "power_w": 1, "setpoint_c": 20}],
    "observed": [{"part": "battery", "min_c": 0}]
  }
  `)

test "a path goes on past a part whose own source ties with a solved flow into it" {
  (network, found) = traced(relayed.with_number("relay.conductance_w_k", each(0.5, 0.3)))
  expect found.inflows.map(inflow => (inflow.source, inflow.route.steps(network)))
    == [(:heaters, "far 1 near, near 2 battery")]
}

test "a path stops at a part whose own source is just larger than the flow into it" {
  (network, found) = traced(relayed.with_number("near.power_w", 1.001))
  expect found.inflows.map(inflow => (inflow.source, inflow.route.steps(network)))
    == [(:dissipation, "near 2.001 battery")]
}

fn solved_budget(network: Network) -> Budget {
  budget(network, steady.solve(network, steady.plan_for(network), 1000), 0)
}

test "a path stops exactly where a part's own source is larger on paper" (seed: u32) {
  var rng = random.new(seed), network = random_chain(edit rng, 3)
  own_w = random_watts(edit rng)
  (inflow_w, does_reach) = near_edge(edit rng, own_w)
  near = add_source(edit rng, edit network, 1, own_w)
  far = add_source(edit rng, edit network, 2, inflow_w)
  expect solved_budget(network).inflows.map(inflow => (inflow.source, inflow.route.hops[0].from))
    == [if does_reach { (far, 2) } else { (near, 1) }]
}

// The larger of two amounts, and the least that's listed beside it.
fn random_largest_and_least(edit rng: random.Rng) -> (F64, F64) {
  if rng.chance(0.3) { return (F64.from_decimal(rng.between(2, 10), -6), 1e-6) }
  largest_w = random_watts(edit rng)
  (largest_w, on_paper.product(largest_w, 0.1))
}

test "a path in is listed exactly if it has a tenth of the largest and a microwatt on paper" (
  seed: u32,
) {
  var rng = random.new(seed), network = random_chain(edit rng, 2)
  (largest_w, least_w) = random_largest_and_least(edit rng)
  (small_w, does_reach) = near_edge(edit rng, least_w)
  small_part = rng.below(2)
  _ = add_source(edit rng, edit network, small_part, small_w)
  _ = add_source(edit rng, edit network, 1 - small_part, largest_w)
  expect solved_budget(network).inflows.size == if does_reach { 2 } else { 1 }
}

test "a path out is listed exactly if it has a tenth of the largest and a microwatt on paper" (
  seed: u32,
) {
  var rng = random.new(seed), network = random_chain(edit rng, 1)
  (largest_w, least_w) = random_largest_and_least(edit rng)
  (small_w, does_reach) = near_edge(edit rng, least_w)
  _ = add_source(edit rng, edit network, 0, on_paper.sum(largest_w, small_w))

  // Two walls at one temperature share the heat as their links do.
  network.boundaries.push(network.boundaries[0])
  per_k = F64.from_decimal(rng.between(1, 99), rng.between(-2, 4))
  network.links = [
    Link { from: 0, to: 1, conductance_w_k: on_paper.product(largest_w, per_k) },
    Link { from: 0, to: 2, conductance_w_k: on_paper.product(small_w, per_k) },
  ]

  expect solved_budget(network).outflows.size == if does_reach { 2 } else { 1 }
}
