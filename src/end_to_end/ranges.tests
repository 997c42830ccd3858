// Observed ranges: their widened ends, and temperatures that are at them or just outside.
import random
import server/scenarios
import ../main { with_tool }
import ../testing/reports { output_for, reported, table_under }
import ../testing/samples { box, example, held_tank }
import ../testing/slow_model
import ../testing/test_model { Entry, TestFault, TestModel }

test "a tank that's held at 288 K fits a range that starts there" with scenarios {
  celsius = each(14.85, 14.850000000000023)
  model = example.with_number("tank-heater.setpoint_c", celsius).with_range("tank", min_c: celsius)
  with_tool(() => {
    expect output_for(model).lines()[0] == "21 cases: 3 consistent, 0 undecided, 18 ruled out."
  })
}

const held_parts = TestModel(`
  {
    "unit": "tank",
    "parts": [{"name": "tank"}, {"name": "line"}, {"name": "valve"}],
    "boundaries": [{"name": "wall", "temperature_c": 0}],
    "links": [
      {"from": "tank", "to": "wall", "conductance_w_k": 1},
      {"from": "line", "to": "wall", "conductance_w_k": 1},
      {"from": "valve", "to": "wall", "conductance_w_k": 1}
    ],
    "heaters": [
      {"name": "h1", "part": "tank", "power_w": 30, "setpoint_c": 14.850000000000023},
      {"name": "h2", "part": "line", "power_w": 30, "setpoint_c": 26.666666666666668},
      {"name": "h3", "part": "valve", "power_w": 30, "setpoint_c": 14.8500005}
    ],
    "observed": [
      {"part": "tank", "min_c": 14.850000000000023},
      {"part": "line", "max_c": 26.666666666666668},
      {"part": "valve", "min_c": 14.8500005, "max_c": 14.8500005}
    ]
  }
  `)

test "the text shows a range's widened ends" with scenarios {
  with_tool(() => {
    report = output_for(held_parts)
    expect table_under("Observed", report).map(row => row[1])
      == ["at least 14.85 °C", "at most 26.666667 °C", "14.85 to 14.850001 °C"]
    expect table_under("Temperatures", report).map(row => row[3]) == [
      "observed at least 14.85 °C: fits",
      "observed at most 26.666667 °C: fits",
      "observed 14.85 to 14.850001 °C: fits",
    ]
  })
}

test "a miss is measured from a widened end, so it's at least a millionth" with scenarios {
  (setpoint_c, misses_k): (F64, List<F64>) =
    each((21.11111, [-0.000001]), (21.11111111111111, []), (21.111112, []), (21.111113, [0.000001]))
  model = held_tank.with_faults([TestFault("drift").setting("h.setpoint_c", setpoint_c)])
    .with_range("tank", min_c: 21.11111111111111, max_c: 21.11111111111111)
  with_tool(() => {
    expect reported(model)[1].solved().misses.map(miss => miss.miss_k) == misses_k
  })
}

test "a narrow miss isn't shown as none" with scenarios {
  with_tool(() => {
    report = output_for(box.with_range("box", min_c: 20.0001, max_c: 21.0))
    expect report.contains("box at 20.00 °C is 0.000100 K too cold")
  })
}

// It has any number of decimals, and is often within a float's last digits of a whole millionth.
fn random_celsius(edit rng: random.Rng) -> F64 {
  celsius = match rng.below(3) {
    0 => -273.0 + 600.0 * rng.float()
    1 => (2.0 * rng.float() - 1.0) * (10.0).powi(-rng.below(30))
    else => (10.0).pow(9.0 * rng.float())
  }

  short = celsius.round_to(rng.below(10))
  match rng.below(4) {
    0 => celsius
    1 => short
    2 => (short + 273.15) - 273.15
    else => short * (1.0 + F64(rng.between(-2, 2)) * F64.epsilon())
  }
}

test "a held part fits a range that ends at its setpoint, which is widened no more than it must be" (
  seed: u32,
) with scenarios {
  var rng = random.new(seed)
  setpoints = List.filled_by(20, _ => random_celsius(edit rng))
  wall = Map<Text, F64>.of_pairs([("temperature_c", -273.15)])
  var model = TestModel {
    unit: "part 0",
    entries: [Entry { list: "boundaries", name: "wall", numbers: wall }],
    observed: [],
  }

  for at, celsius in setpoints {
    part = "part {at}"
    model = model.with_part(part)
      .with_link(part, "wall", conductance_w_k: 1.0)
      .with_heater("{part}'s heater", part, power_w: 1e10, setpoint_c: celsius)
      .with_range(part, min_c: celsius, max_c: celsius)
  }

  with_tool(() => {
    expect reported(model)[0].verdict == "consistent"
    expect table_under("Observed", output_for(model)).map(row => row[1])
      == slow_model.ranges(model).map(range => "{range.min_c} to {range.max_c} °C")
  })
}
