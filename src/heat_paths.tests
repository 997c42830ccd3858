import ./model_file

// The unit is at 20 °C. It has 5 W of its own, and gets 10 W of sunlight by way of the bracket. It
// loses 14 W through the plate, over two links, and 1 W through a cable.
const sample = `
  {
    "unit": "unit",
    "solar_flux_w_m2": 1000,
    "parts": [
      {"name": "unit", "power_w": 5},
      {"name": "bracket", "power_w": 1},
      {"name": "panel", "sunlit_area_m2": 0.009},
      {"name": "plate"}
    ],
    "boundaries": [{"name": "wall", "temperature_c": 0}, {"name": "floor", "temperature_c": 0}],
    "links": [
      {"from": "panel", "to": "bracket", "conductance_w_k": 1},
      {"from": "unit", "to": "bracket", "conductance_w_k": 1},
      {"from": "unit", "to": "plate", "conductance_w_k": 1},
      {"from": "plate", "to": "unit", "conductance_w_k": 0.4},
      {"from": "plate", "to": "floor", "conductance_w_k": 0.4},
      {"from": "plate", "to": "wall", "conductance_w_k": 1},
      {"from": "unit", "to": "wall", "conductance_w_k": 0.05}
    ],
    "observed": [{"part": "unit", "min_c": 0}]
  }
  `

fn traced(source: Str) -> (Network, Budget) {
  network = model_file.parse(source).network
  (network, budget(network, steady.solve(network, steady.plan_for(network), 100), 0))
}

fn Route.steps(self, network: Network) -> Text {
  @hops
    .map(hop => "{network.name(hop.from)} {hop.watts.round_to(6)} {network.name(hop.to)}")
    .join(", ")
}

test "heat is traced back to its source, past a part that adds only a little" {
  (network, found) = traced(sample)
  expect found.inflows.map(inflow => (inflow.source, inflow.route.watts.round_to(6)))
    == [(:sunlight, 10.0), (:dissipation, 5.0)]
  expect found.inflows[0].route.steps(network) == "panel 9 bracket, bracket 10 unit"
  expect found.other_in_w == 0.0
}

test "parallel links are one hop, the larger branch is followed and a small path is left over" {
  (network, found) = traced(sample)
  expect found.outflows.map(route => route.steps(network)) == ["unit 14 plate, plate 10 wall"]
  expect found.other_out_w.is_near(1.0, 1e-9)
}

test "a warm boundary can be the source" {
  (network, found) =
    traced(sample.replace(`"floor", "temperature_c": 0`, `"floor", "temperature_c": 5000`))
  expect found.inflows[0].source == :boundary
  expect network.name(found.inflows[0].route.hops[0].from) == "floor"
}

test "where no heat flows, there are no paths" {
  (_, found) =
    traced(sample.replace("1000", "0").replace(`w": 5`, `w": 0`).replace(`w": 1`, `w": 0`))
  expect found.inflows.is_empty() and found.outflows.is_empty()
}
