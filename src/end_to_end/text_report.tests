// The text report, and the cases that it explains.
import random
import server/scenarios { CommandResult, run_command }
import ../main { with_tool }
import ../testing/drawn_model { random_model, random_scaled_model }
import ../testing/reports { Reported, explained, output_for, reported, table_under }
import ../testing/samples { box, example }
import ../testing/slow_model
import ../testing/test_model { TestModel }

const box_summary = """
  6 cases: 2 consistent, 2 undecided, 2 ruled out.

  Observed
    box    19 to 21 °C
    plate  at most 12 °C

  Faults
    welded   consistent alone  in pairs: 1 ruled out
    short    consistent alone  in pairs: 1 undecided, 1 ruled out
    snapped  undecided alone   in pairs: 1 undecided

  Consistent
    welded  box at 20.00 °C
    short   box at 20.00 °C

  Undecided, so still possible
    snapped          box has no heat path to a boundary
    short + snapped  box has no heat path to a boundary

  Ruled out, with the widest miss
    nominal         box at 10.00 °C is 9.00 K too cold
    welded + short  box at 32.00 °C is 11.00 K too warm

  Mutually exclusive, so not tried
    welded + snapped

  """

const box_explanations = """

  == welded: consistent ==
  welded: The thermostat has welded shut

  Temperatures
    box    20.00 °C  nominal 10.00 °C  observed 19 to 21 °C: fits
    plate  10.00 °C  nominal 5.00 °C   observed at most 12 °C: fits

  Heaters
    patch  6.00 W  fully on (stuck)

  Heat into box
    6.00 W  60%  heaters
    4.00 W  40%  dissipation

  Heat out of box
    10.00 W  100%  box -[10.00 W]-> plate -[10.00 W]-> wall

  == short: consistent ==

  Changes
    box.power_w  from 4 to 10

  Temperatures
    box    20.00 °C  nominal 10.00 °C  observed 19 to 21 °C: fits
    plate  10.00 °C  nominal 5.00 °C   observed at most 12 °C: fits

  Heaters
    patch  0.00 W  off

  Heat into box
    10.00 W  100%  dissipation

  Heat out of box
    10.00 W  100%  box -[10.00 W]-> plate -[10.00 W]-> wall

  """

test "reports every case, from a file or standard input" with scenarios {
  with_tool(() => {
    expect run_command("box.json") == CommandResult { stdout: box_summary + box_explanations }
    expect run_command("-", input: box.source())
      == CommandResult { stdout: box_summary + box_explanations }
  })
}

test "says so when no fault is needed" with scenarios {
  with_tool(() => {
    report = output_for(box.with_range("box", min_c: 9.0, max_c: 21.0))
    expect report.lines()[1]
      == "The nominal case is consistent, so the observations don't need a fault."
  })
}

test "a pair is only explained if it needs both of its faults" with scenarios {
  with_tool(() => {
    expect explained(output_for(example))
      == ["== torn-blanket: consistent ==", "== heater-stuck-on + dark-radiator: consistent =="]
    expect explained(output_for(box.with_range("box", min_c: 9.0, max_c: 21.0)))
      == ["== nominal: consistent =="]
  })
}

test "--show explains any case, whatever its verdict" with scenarios {
  with_tool(() => {
    report = run_command("box.json --show short+welded --show nominal --show snapped").stdout
    expect report.starts_with(box_summary)
    expect explained(report)
      == ["== welded + short: ruled out ==", "== nominal: ruled out ==", "== snapped: undecided =="]
    expect report.contains("observed at most 12 °C: 4.00 K too warm\n")
    expect report.contains("patch  1.00 W  cycling, on 16.7% of the time\n")
    expect report.ends_with("There's no solution: box has no heat path to a boundary.\n")
  })
}

// A well insulated sensor, whose heater adds 1 mW to its own 4 mW to hold it at 10 °C.
const sensor = TestModel(`
  {
    "unit": "sensor",
    "parts": [{"name": "sensor", "power_w": 0.004}],
    "boundaries": [{"name": "wall", "temperature_c": 0}, {"name": "floor", "temperature_c": 0}],
    "links": [
      {"from": "sensor", "to": "wall", "conductance_w_k": 0.00046},
      {"from": "sensor", "to": "floor", "conductance_w_k": 0.00004}
    ],
    "heaters": [{"name": "patch", "part": "sensor", "power_w": 5, "setpoint_c": 10}],
    "observed": [{"part": "sensor", "min_c": 9}]
  }
  `)

const sensor_heat = """
  Heaters
    patch  0.0010 W  cycling, on under 0.1% of the time

  Heat into sensor
    0.0040 W  80%  dissipation
    0.0010 W  20%  heaters

  Heat out of sensor
     0.0046 W  92%  sensor -[0.0046 W]-> wall
    0.00040 W   8%  smaller paths

  """

test "a little heat isn't shown as none, nor a cycling heater as never or always on"
    with scenarios {
  with_tool(() => {
    report = output_for(sensor)
    expect report.ends_with(sensor_heat)
    expect output_for(sensor.with_number("patch.power_w", 0.0010001))
      .contains("cycling, on over 99.9% of the time")
  })
}

// Such as ["2 consistent", "0 undecided", "1 ruled out"].
fn tally(lines: [Reported]) -> List<Text> {
  ["consistent", "undecided", "ruled out"].map(
    label => "{lines.count(line => line.label() == label)} {label}"
  )
}

fn fault_row(single: Reported, lines: [Reported]) -> List<Text> {
  pairs = lines.filter(line => line.faults.size == 2 and line.faults.has(single.name()))
  counts = tally(pairs).filter(count => not count.starts_with("0 ")).join(", ")
  in_pairs = if pairs.is_empty() { "in no pairs" } else { "in pairs: {counts}" }
  [single.name(), "{single.label()} alone", in_pairs]
}

test "the text lists each case once, under its own verdict" (seed: u32) with scenarios {
  var rng = random.new(seed)
  model = random_model(edit rng)
  with_tool(() => {
    (lines, report) = (reported(model), output_for(model))
    expect report.lines()[0]
      == "{lines.size.with_noun("case", "cases")}: {tally(lines).join(", ")}."
    expect report.contains("don't need a fault") == (lines[0].verdict == "consistent")
    for (verdict, heading) in [
      ("consistent", "Consistent"),
      ("undecided", "Undecided, so still possible"),
      ("ruled_out", "Ruled out, with the widest miss"),
    ] {
      expect table_under(heading, report).map(row => row[0])
        == lines.filter(line => line.verdict == verdict).map(line => line.name())
    }

    untried = slow_model.cases(TestModel { ..model, exclusive: [] })
      .filter(case => not slow_model.cases(model).has(case))
    expect table_under("Mutually exclusive, so not tried", report).map(row => row[0])
      == untried.map(pair => pair.join(" + "))
  })
}

test "the text gives each fault's verdicts, and each widest miss" (seed: u32) with scenarios {
  var rng = random.new(seed)
  model = random_model(edit rng)
  with_tool(() => {
    (lines, report) = (reported(model), output_for(model))
    singles = lines.filter(line => line.faults.size == 1)
    expect table_under("Faults", report) == singles.map(single => fault_row(single, lines))

    ruled_out = lines.filter(line => line.verdict == "ruled_out")
    for at, row in table_under("Ruled out, with the widest miss", report) {
      celsius = ruled_out[at].temperatures()
      misses = slow_model.ranges(model).map(range => (range.min_c - celsius[range.part], "cold"))
        + slow_model.ranges(model).map(range => (celsius[range.part] - range.max_c, "warm"))
      (miss_k, side) = misses.max_by(((size, _)) => size) else panic("there's a range")
      expect row[1].ends_with(" {miss_k.to_fixed(if miss_k < 0.01 { 6 } else { 2 })} K too {side}")
    }
  })
}

test "with a given fault, the text's tables have each other fault once" (seed: u32) with scenarios {
  var rng = random.new(seed)
  model = random_model(edit rng)
  given = (rng.choice(model.faults) else return).name
  with_tool(() => {
    (lines, report) = (reported(model, "--given '{given}'"), output_for(model, "--given '{given}'"))
    singles = lines.filter(line => line.faults.size == 1)
    expect table_under("Faults", report) == singles.map(single => fault_row(single, lines))

    untried = table_under("Mutually exclusive, so not tried", report).map(row => row[0])
    listed = singles.map(single => single.name()) + untried.filter(name => not name.has('+'))
    expect (listed + [given]).sorted() == model.faults.map(fault => fault.name)
    expect not untried.any(name => name.contains(given))
  })
}

fn degrees(celsius: F64) -> Text { "{celsius.to_fixed(2).replace("-0.00", "0.00")} °C" }

test "the consistent cases that need all their faults are explained" (seed: u32) with scenarios {
  var rng = random.new(seed)
  model = random_model(edit rng)
  with_tool(() => {
    (lines, report) = (reported(model), output_for(model))
    consistent = lines.filter(line => line.verdict == "consistent")
    simplest = consistent.filter(line => not consistent.any(other => {
      other.faults.size < line.faults.size and other.faults.all(fault => line.faults.has(fault))
    }))

    expect explained(report) == simplest.map(line => "== {line.name()}: consistent ==")
    for at, account in report.split_text("\n== ").list()[1..] {
      (own, nominal) = (simplest[at].temperatures(), lines[0].temperatures())
      expect table_under("Temperatures", account).map(row => row[..3].join(", ")) == own.map(
        (part, celsius) => "{part}, {degrees(celsius)}, nominal {degrees(nominal[part])}"
      )
    }
  })
}

fn number_in(cell: Str) -> F64 {
  cell.trim_suffix(" W").trim_suffix("%").to_float() else panic("'{cell}' isn't a number")
}

// It has two digits or more. The JSON's own figure is rounded to a microwatt.
fn expect_watts(cell: Str, watts: F64) {
  expect number_in(cell).is_near(watts, 0.05 * watts + 1e-6)
}

test "at any scale, the text's watts are the JSON's, and its shares add up" (seed: u32)
    with scenarios {
  var rng = random.new(seed)
  model = random_scaled_model(edit rng)
  with_tool(() => {
    solved = reported(model)[0].solved()
    report = output_for(model, "--show nominal")
    heaters = table_under("Heaters", report)
    for at, heater in solved.heaters { expect_watts(heaters[at][1], heater.mean_power_w) }
    expect not report.contains("on 0.0%") and not report.contains("on 100.0%")

    for (side, paths) in [("into", solved.heat_in), ("out of", solved.heat_out)] {
      rows = table_under("Heat {side} {model.unit}", report)
      for at, path in paths { expect_watts(rows[at][0], path.watts) }

      // Each share is rounded to a whole percent, and a remainder that rounds to 0 may be left out.
      if not rows.is_empty() {
        expect rows.sum(row => number_in(row[1])).is_near(100.0, 0.5 * F64(paths.size + 1))
      }
    }
  })
}
