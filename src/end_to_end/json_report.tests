// The report that --json prints.
import random
import server/scenarios { CommandResult, run_command }
import ../main { with_tool }
import ../testing/drawn_model { random_model }
import ../testing/reports { json_lines, reported }
import ../testing/samples { box }
import ../testing/slow_model

test "--json has a line for each case" with scenarios {
  with_tool(() => {
    lines = json_lines(box)
    expect lines.size == 6
    expect lines[0]
      == `{"faults":[],"verdict":"ruled_out","solution":{`
        + `"temperatures_c":{"box":10,"plate":5},"misses":[{"part":"box","miss_k":-9}],`
        + `"heaters":[{"name":"patch","state":"cycling","duty":0.166666667,"mean_power_w":1}],`
        + `"heat_in":[{"source":"dissipation","watts":4,"hops":[]},`
        + `{"source":"heaters","watts":1,"hops":[]}],"heat_out":[{"watts":5,"hops":[`
        + `{"from":"box","to":"plate","watts":5},{"from":"plate","to":"wall","watts":5}]}]}}`
    expect lines[1].starts_with(`{"faults":["welded"],"verdict":"consistent","solution":{`)
    expect lines[5]
      == `{"faults":["short","snapped"],"verdict":"undecided",`
        + `"reason":"box has no heat path to a boundary"}`
    expect run_command("box.json --json --show nominal").exit_code == 2
  })
}

// A battery that only the sun warms, and that only radiates. It's kept as text, since a TestModel
// would leave out the null.
const sunlit_battery_source = `
  {
    "unit": "battery",
    "parts": [{"name": "battery", "sunlit_area_m2": 0.1, "absorptivity": 0.5}],
    "boundaries": [{"name": "space", "temperature_c": -273.15}],
    "links": [{"from": "battery", "to": "space", "radiation_m2": 0.125}],
    "observed": [{"part": "battery", "min_c": null, "max_c": 42}]
  }
  `

test "a null end of a range counts as left out" with scenarios {
  line = `{"faults":[],"verdict":"consistent","solution":{"temperatures_c":{"battery":39.873249},`
    + `"misses":[],"heaters":[],"heat_in":[{"source":"sunlight","watts":68.05,"hops":[]}],`
    + `"heat_out":[{"watts":68.05,"hops":[{"from":"battery","to":"space","watts":68.05}]}]}}`
  with_tool(() => {
    expect run_command("- --json", input: sunlit_battery_source)
      == CommandResult { stdout: "{line}\n" }
  })
}

test "a case that runs out of steps has a reason in place of a solution" with scenarios {
  line = `{"faults":[],"verdict":"undecided","reason":"it didn't converge within --max-iterations"}`
  with_tool(() => {
    scenarios.write_file("model.json", sunlit_battery_source)
    expect run_command("model.json --json --max-iterations 1")
      == CommandResult { stdout: "{line}\n" }
  })
}

test "--json has each case once, with the verdict that its numbers give" (seed: u32)
    with scenarios {
  var rng = random.new(seed)
  model = random_model(edit rng)
  with_tool(() => {
    (lines, ranges) = (reported(model), slow_model.ranges(model))
    expect lines.map(line => line.faults) == slow_model.cases(model)
    for line in lines {
      celsius = line.temperatures()
      expect celsius.is_empty() == (line.reason is not none)
      expect line.verdict
        == if celsius.is_empty() {
          "undecided"
        } else if ranges.all(range => range.min_c <= celsius[range.part] <= range.max_c) {
          "consistent"
        } else {
          "ruled_out"
        }
    }
  })
}

test "--json gives a case's own misses and heaters, and the unit's paths" (seed: u32)
    with scenarios {
  var rng = random.new(seed)
  model = random_model(edit rng)
  with_tool(() => {
    for line in reported(model) {
      solved = line.solution else continue
      celsius = solved.temperatures_c
      missed = slow_model.ranges(model)
        .filter(range => not (range.min_c <= celsius[range.part] <= range.max_c))
      expect solved.misses.map(miss => miss.part) == missed.map(range => range.part)

      built_in = slow_model.built_in(model, line.faults)
      entries = Map.of(built_in.entries, entry => (entry.name, entry.numbers))
      for heater in solved.heaters {
        expect heater.mean_power_w.is_near(heater.duty * entries[heater.name]["power_w"], 1e-6)
      }

      for path in solved.heat_out { expect path.hops[0].from == model.unit }
      for path in solved.heat_in {
        if path.hops.last() is some(last) { expect last.to == model.unit }
      }
    }
  })
}
