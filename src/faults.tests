import random
import ./network { Boundary, Heater, Link, Part }

const nominal = Network {
  solar_flux_w_m2: 1361.0,
  parts: [Part { name: "box", power_w: 10.0, sunlit_area_m2: 2.0, absorptivity: 0.5 }],
  boundaries: [Boundary { name: "space", temperature_c: -270.0 }],
  links: [Link { from: 0, to: 1, conductance_w_k: 3.0, radiation_m2: 4.0 }],
  heaters: [Heater { name: "heater", part: 0, power_w: 20.0, setpoint_c: 5.0 }],
}

fn change(property: Property, operation: Operation, amount: F64) -> Change {
  Change {
    quantity: Quantity { owner: "box", index: 0, property },
    operation,
    amount: :fixed(amount),
  }
}

fn changing(property: Property, operation: Operation, amount: F64) -> Fault {
  Fault { name: "fault", changes: [change(property, operation, amount)] }
}

fn sticking(control: Control) -> Fault {
  Fault { name: "fault", stuck: [StuckHeater { name: "heater", index: 0, control }] }
}

fn applied(faults: [Fault]) -> Network { apply(nominal, faults.map(fault => fault.at_size(0))) }

test "each property changes its own number and no other" {
  property = each(Property.all)
  var expected = copy nominal
  match property {
    :dissipation => expected.parts[0].power_w = 0.25
    :sunlit_area => expected.parts[0].sunlit_area_m2 = 0.25
    :absorptivity => expected.parts[0].absorptivity = 0.25
    :temperature => expected.boundaries[0].temperature_c = 0.25
    :conductance => expected.links[0].conductance_w_k = 0.25
    :radiation => expected.links[0].radiation_m2 = 0.25
    :heater_power => expected.heaters[0].power_w = 0.25
    :setpoint => expected.heaters[0].setpoint_c = 0.25
  }

  expect applied([changing(property, :set, 0.25)]) == expected
}

test "a value is set, then scaled and then added to" {
  faults = [
    changing(:dissipation, :add, 1.0),
    changing(:dissipation, :scale, 3.0),
    changing(:dissipation, :set, 2.0),
  ]
  expect applied(faults).parts[0].power_w == 7.0
}

test "a fault can stick a heater" {
  expect applied([sticking(:stuck_on)]).heaters[0].control == :stuck_on
}

test "faults that are possible alone may be impossible together" {
  darker = changing(:absorptivity, :add, 0.375)
  expect applied([darker]).parts[0].absorptivity == 0.875
  expect applied([darker, darker]) fails OutOfRange { .. }
}

test "only different settings of one thing contradict each other" {
  set = changing(:dissipation, :set, 1.0)
  expect contradiction(set, changing(:dissipation, :set, 2.0)) == "box.power_w"
  expect contradiction(sticking(:stuck_on), sticking(:stuck_off)) == "heater"
  expect contradiction(sticking(:stuck_on), sticking(:stuck_on)) is none
  other = each(set, changing(:dissipation, :scale, 2.0), changing(:conductance, :set, 2.0))
  expect contradiction(set, other) is none and contradiction(other, set) is none
}

fn on_one_value(steps: [(Operation, u8)]) -> Fault {
  changes = steps.first_items(3).map(((step, n)) => change(:dissipation, step, F64(n) / 7.0))
  Fault { name: "fault", changes }
}

test "the order of a pair doesn't matter" (a: List<(Operation, u8)>, b: List<(Operation, u8)>) {
  (first, second) = (on_one_value(a), on_one_value(b))
  expect applied([first, second]) == applied([second, first])
}

test "a pair that makes two values impossible names the same one in either order" {
  (power, heating) = (change(:dissipation, :add, -21.0), change(:heater_power, :add, -21.0))
  first = Fault { name: "first", changes: [power, heating] }
  second = Fault { name: "second", changes: [heating, power] }
  expect applied(each([first, second], [second, first])) fails OutOfRange {
    quantity: Quantity { property: :dissipation, .. },
    ..,
  }
}

// It's worked out in whole numbers of ten-thousandths of a unit, and aimed at the ends of the
// range.
test "a changed number is the one that working in decimals gives" (seed: u32) {
  var rng = random.new(seed)
  (property, low, high) = each(
    (Property.conductance, 0, Int.max_value()),
    (Property.absorptivity, 0, 10_000),
    (Property.temperature, -2_731_500, Int.max_value()),
  )
  (hundredths, percent) = (rng.between(0, 100), rng.between(0, 300))
  first_added = rng.between(-10_000, 10_000)
  target =
    (if property is :absorptivity and rng.chance(0.5) { high } else { low }) + rng.between(-1, 1)
  second_added = target - hundredths * percent - first_added
  faults = [
    changing(property, :set, F64.from_decimal(hundredths, -2)),
    changing(property, :scale, F64.from_decimal(percent, -2)),
    changing(property, :add, F64.from_decimal(first_added, -4)),
    changing(property, :add, F64.from_decimal(second_added, -4)),
  ]

  expected = F64.from_decimal(target, -4)
  if low <= target <= high {
    expect value_of(applied(faults), faults[0].changes[0].quantity) == expected
  } else {
    _ = applied(faults) catch e {
      expect e.value == expected
      return
    }

    panic("{expected} was accepted")
  }
}
