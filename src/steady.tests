import random
import ./network { Boundary, Control, Link, Part }
import ./testing/drawn { cut_and_joined, random_network, shrunk }

const sigma = 5.670374419e-8

fn solved(network: Network) -> State { solve(network, plan_for(network), 1000) }

// One part, joined to one boundary.
fn box(take part: Part, conductance_w_k: F64, radiation_m2: F64, outside_c: F64) -> Network {
  Network {
    solar_flux_w_m2: 1361.0,
    parts: [part],
    boundaries: [Boundary { name: "outside", temperature_c: outside_c }],
    links: [Link { from: 0, to: 1, conductance_w_k, radiation_m2 }],
  }
}

fn State.kelvins(self) -> List<F64> { @temperatures.map(each => each.kelvin) }

fn state_at(kelvins: [F64], take duties: List<F64> = []) -> State {
  State { temperatures: kelvins.map(kelvin => Temperature(kelvin)), duties }
}

fn powered(power_w: F64) -> Part { Part { name: "box", power_w } }

test "conduction warms a part by its power over the conductance" {
  expect solved(box(powered(10.0), 0.5, 0.0, 1.3)).celsius(0) == 21.3
}

test "a sunlit plate reaches its radiative equilibrium" {
  plate = Part { name: "plate", sunlit_area_m2: 2.0, absorptivity: 0.25 }
  expected = (1361.0 * 2.0 * 0.25 / (sigma * 1.6)).pow(0.25)
  expect solved(box(plate, 0.0, 1.6, -273.15)).kelvins()[0].is_near(expected, 1e-9)
}

test "an unpowered part cools to the temperature of space, even at absolute zero" {
  space_c = each(-270.0, -273.15)
  expect solved(box(powered(0.0), 0.0, 1.0, space_c)).celsius(0) == space_c
}

test "there's no state without a way out for the heat, enough iterations or room in a float" {
  expect solved(box(powered(1.0), 0.0, 0.0, 0.0)) fails NoState.isolated(0)
  expect solved(box(powered(1e308), 1e-308, 0.0, 0.0)) fails NoState.overflowed
  network = box(powered(10.0), 0.0, 1.0, -270.0)
  expect solve(network, plan_for(network), 2) fails NoState.out_of_iterations
}

test "the check rejects a temperature that's off by a millionth of a degree, or isn't a number" {
  network = box(powered(10.0), 0.5, 0.0, 0.0)
  expect is_steady(network, state_at([293.15, 273.15]))
  wrong = each(293.150001, 293.149999, F64.nan(), F64.infinity())
  expect not is_steady(network, state_at([wrong, 273.15]))
}

fn heater(power_w: F64, setpoint_c: F64, control: Control = :thermostat) -> Heater {
  Heater { name: "heater", part: 0, power_w, setpoint_c, control }
}

// An unpowered part that loses 1 W for each degree above 0 °C.
fn heated(take heaters: List<Heater>) -> Network {
  Network { ..box(powered(0.0), 1.0, 0.0, 0.0), heaters }
}

fn settled(take heaters: List<Heater>) -> (F64, List<F64>) {
  state = solved(heated(heaters))
  (state.celsius(0), state.duties.map(duty => duty.round_to(9)))
}

test "a heater is off, cycles or stays fully on" {
  expect settled([heater(20.0, -5.0)]) == (0.0, [0.0])
  expect settled([heater(20.0, 5.0)]) == (5.0, [0.25])
  expect settled([heater(20.0, 30.0)]) == (20.0, [1.0])
}

test "a heater settles when it's only just enough, or only just not needed" {
  expect settled([heater(20.0, 20.0)]) == (20.0, [1.0])
  expect settled([heater(20.0, 0.0)]) == (0.0, [0.0])
}

test "a stuck or powerless heater ignores its setpoint" {
  expect settled([heater(20.0, 5.0, :stuck_on)]) == (20.0, [1.0])
  expect settled([heater(20.0, 5.0, :stuck_off)]) == (0.0, [0.0])
  expect settled([heater(0.0, 5.0)]) == (0.0, [0.0])
}

test "a heater that's set to absolute zero stays off" {
  expect settled([heater(20.0, -273.15)]) == (0.0, [0.0])
}

test "a backup heater only helps below its own setpoint" {
  expect settled([heater(10.0, 5.0), heater(20.0, 10.0)]) == (10.0, [0.0, 0.5])
  expect settled([heater(10.0, 5.0), heater(7.0, 10.0)]) == (7.0, [0.0, 1.0])
  expect settled([heater(10.0, 5.0), heater(3.0, 10.0)]) == (5.0, [0.2, 1.0])
}

test "heaters with one setpoint on one part share a duty" {
  expect settled([heater(15.0, 10.0), heater(5.0, 10.0)]) == (10.0, [0.5, 0.5])
}

test "the check rejects a balance in which a heater disobeys" {
  // Each state balances, with the part at the temperature that its duty gives it.
  (wrong, duty) = each(
    (heater(20.0, 5.0), 0.0),
    (heater(20.0, 5.0), 0.5),
    (heater(20.0, 5.0), 1.0),
    (heater(20.0, 30.0), 1.5),
    (heater(20.0, -10.0), -0.5),
    (heater(20.0, 5.0, :stuck_on), 0.25),
    (heater(20.0, 5.0, :stuck_off), 0.25),
  )
  state = state_at([273.15 + 20.0 * duty, 273.15], [duty])
  expect not is_steady(heated([wrong]), state)
}

test "a rigid joint is solved if its rounding only moves heat between its own ends" {
  network = Network { ..jointed(each(1e13, 1e15)), heaters: [heater(5.0, 10.0, :stuck_on)] }
  expect solved(network).celsius(1) == 5.0
}

// The heater's 5 W cross a joint to a plate, which they can only warm to 5 °C.
fn jointed(joint_w_k: F64) -> Network {
  Network {
    ..heated([heater(5.0, 10.0)]),
    parts: [powered(0.0), Part { name: "plate" }],
    links: [
      Link { from: 0, to: 1, conductance_w_k: joint_w_k },
      Link { from: 1, to: 2, conductance_w_k: 1.0 },
    ],
  }
}

test "a rigid joint gives the right state, and not heat from nowhere" {
  expect solved(jointed(each(1e6, 1e9, 1e10, 1e13, 1e15, 1e30))).celsius(1) == 5.0
}

test "a rigid joint doesn't put a duty out" {
  network = Network { ..jointed(each(1e12, 1e13, 1e16)), heaters: [heater(20.0, 10.0)] }
  expect solved(network).duties[0].is_near(0.5, 1e-9)
}

test "the check rejects a state in which a rigid joint hides a little missing heat" {
  var network = jointed(each(1e9, 1e15, 1e30))
  network.links[1].conductance_w_k = 1e-9
  expect not is_steady(network, state_at([283.15, 283.15, 273.15], [0.0]))
}

// The heat that a part's heaters would give it if it were at `kelvin`.
fn plain_heating(network: Network, part: Int, kelvin: F64) -> F64 {
  network.heaters.sum(each => {
    is_cold = each.control is :thermostat and kelvin - 273.15 < each.setpoint_c
    if each.part == part and (is_cold or each.control is :stuck_on) { each.power_w } else { 0.0 }
  })
}

// The heat that a part would lose through its links if it were at `kelvin`.
fn plain_loss(network: Network, kelvins: [F64], part: Int, kelvin: F64) -> F64 {
  var loss = 0.0
  for link in network.links {
    if link.from != part and link.to != part { continue }
    other = kelvins[if link.from == part { link.to } else { link.from }]
    loss += link.conductance_w_k * (kelvin - other)
    loss += sigma * link.radiation_m2 * (kelvin.powi(4) - other.powi(4))
  }

  loss
}

// A slow model that shares no code with the solver. It balances one part at a time, by bisection,
// until nothing moves. Parts start at the coldest boundary's temperature, since radiation is so
// weak below that of space that they would take millions of rounds to reach it.
fn plain_kelvins(network: Network) -> List<F64> {
  fixed = network.boundaries.map(boundary => boundary.temperature_c + 273.15)
  coldest = fixed.min() else panic("there's a boundary")
  var kelvins = List.filled(network.parts.size, coldest) + fixed
  loop {
    var moved = 0.0
    for at, part in network.parts {
      gain = part.power_w + network.solar_flux_w_m2 * part.sunlit_area_m2 * part.absorptivity
      var low = 0.0, high = 10_000.0
      for _ in 0..55 {
        middle = (low + high) / 2.0
        is_warming =
          gain + plain_heating(network, at, middle) > plain_loss(network, kelvins, at, middle)
        if is_warming { low = middle } else { high = middle }
      }

      moved = max(moved, (low - kelvins[at]).abs())
      kelvins[at] = low
    }

    if moved < 1e-11 { return kelvins }
  }
}

fn expect_agreement(seed: u32) {
  var rng = random.new(seed)
  network = random_network(edit rng, 6, 0.5)
  state = solved(network)
  for node, kelvin in plain_kelvins(network) { expect state.kelvins()[node].is_near(kelvin, 1e-6) }
}

test "agrees with a slow model" (seed: u32) { expect_agreement(seed) }

test "the slow model settles unpowered parts that only see space" { expect_agreement(1179416640) }

test "converges on stiff networks, and the boundaries take all of the heat" (seed: u32) {
  var rng = random.new(seed)
  network = random_network(edit rng, 40, 3.0)
  state = solved(network)
  var gained = network.parts.sum(it => it.power_w + 1361.0 * it.sunlit_area_m2 * it.absorptivity)
  for index, each in network.heaters { gained += each.power_w * state.duties[index] }
  for node in network.parts.size..network.node_count() {
    gained += plain_loss(network, state.kelvins(), node, state.kelvins()[node])
  }

  expect gained.is_near(0.0, 1e-6)
}

fn expect_unchanged_by_joints(seed: u32) {
  var rng = random.new(seed)
  whole = random_network(edit rng, 8, 1.0)
  (expected, found) = (solved(whole), solved(cut_and_joined(edit rng, shrunk(edit rng, whole))))
  for part in 0..whole.parts.size {
    for half in [part, whole.parts.size + part] {
      // The rounding of each may move its last digit.
      expect found.celsius(half).is_near(expected.celsius(part), 1.5e-6)
    }
  }
}

test "no temperature depends on a network's scale, or on rigid joints in its parts" (seed: u32) {
  expect_unchanged_by_joints(seed)
}

test "rigidly joined parts cool all the way to absolute zero" {
  expect_unchanged_by_joints(each(15564263, 59755074))
}

test "the check rejects a state that's wrong at any one part, boundary or heater" (seed: u32) {
  var rng = random.new(seed)
  network = random_network(edit rng, 8, 0.5)
  state = solved(network)
  for part in 0..network.parts.size {
    var warmed = copy network
    warmed.parts[part].power_w += 1e-4
    expect not is_steady(warmed, state)
  }

  for boundary in 0..network.boundaries.size {
    var warmed = copy network
    warmed.boundaries[boundary].temperature_c += 1e-6
    expect not is_steady(warmed, state)
  }

  for index, duty in state.duties {
    var stuck = copy network
    stuck.heaters[index].control = if duty == 0.0 { :stuck_on } else { :stuck_off }
    expect not is_steady(stuck, state)
  }
}
