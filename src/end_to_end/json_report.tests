// The report that --json prints.
import random
import server/scenarios { run_command }
import ../main { with_tool }
import ../testing/drawn_model { random_model }
import ../testing/reports { json_lines, reported }
import ../testing/samples { box }
import ../testing/slow_model

test "--json has a line for each case" with scenarios {
  with_tool(() => {
    lines = json_lines(box)
    expect lines.size == 6
    expect lines[0]
      == `{"faults":[],"verdict":"ruled_out","solution":{`
        + `"temperatures_c":{"box":10,"plate":5},"misses":[{"part":"box","miss_k":-9}],`
        + `"heaters":[{"name":"patch","state":"cycling","duty":0.166666667,"mean_power_w":1}],`
        + `"heat_in":[{"source":"dissipation","watts":4,"hops":[]},`
        + `{"source":"heaters","watts":1,"hops":[]}],"heat_out":[{"watts":5,"hops":[`
        + `{"from":"box","to":"plate","watts":5},{"from":"plate","to":"wall","watts":5}]}]}}`
    expect lines[1].starts_with(`{"faults":["welded"],"verdict":"consistent","solution":{`)
    expect lines[5]
      == `{"faults":["short","snapped"],"verdict":"undecided",`
        + `"reason":"box has no heat path to a boundary"}`
    expect run_command("box.json --json --show nominal").exit_code == 2
  })
}

test "--json has each case once, with the verdict that its numbers give" (seed: u32)
    with scenarios {
  var rng = random.new(seed)
  model = random_model(edit rng)
  with_tool(() => {
    (lines, ranges) = (reported(model), slow_model.ranges(model))
    expect lines.map(line => line.faults) == slow_model.cases(model)
    for line in lines {
      celsius = line.temperatures()
      expect celsius.is_empty() == (line.reason is not none)
      expect line.verdict
        == if celsius.is_empty() {
          "undecided"
        } else if ranges.all(range => range.min_c <= celsius[range.part] <= range.max_c) {
          "consistent"
        } else {
          "ruled_out"
        }
    }
  })
}

test "--json gives a case's own misses and heaters, and the unit's paths" (seed: u32)
    with scenarios {
  var rng = random.new(seed)
  model = random_model(edit rng)
  with_tool(() => {
    for line in reported(model) {
      solved = line.solution else continue
      celsius = solved.temperatures_c
      missed = slow_model.ranges(model)
        .filter(range => not (range.min_c <= celsius[range.part] <= range.max_c))
      expect solved.misses.map(miss => miss.part) == missed.map(range => range.part)

      built_in = slow_model.built_in(model, line.faults)
      entries = Map.of(built_in.entries, entry => (entry.name, entry.numbers))
      for heater in solved.heaters {
        expect heater.mean_power_w.is_near(heater.duty * entries[heater.name]["power_w"], 1e-6)
      }

      for path in solved.heat_out { expect path.hops[0].from == model.unit }
      for path in solved.heat_in {
        if path.hops.last() is some(last) { expect last.to == model.unit }
      }
    }
  })
}
