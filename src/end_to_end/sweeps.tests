// Faults that are tried at several sizes.
import random
import server/scenarios
import ../main { with_tool }
import ../testing/drawn_sweeps { random_swept_model }
import ../testing/reports {
  Reported, by_faults, expect_refused, json_lines, output_for, reported, table_under,
}
import ../testing/samples { example, powered_battery, solved_at }
import ../testing/slow_model
import ../testing/slow_sweeps { expected_line, without_sweep }
import ../testing/test_model { TestFault }

fn swept_short(from: F64, to: F64, step: F64) -> TestFault {
  TestFault("short").sweeping(:add, "battery.power_w", from, to, step)
}

fn swept_wall(from: F64, to: F64, step: F64) -> TestFault {
  TestFault("warm-wall").sweeping(:add, "wall.temperature_c", from, to, step)
}

// The lines of --json that come after the nominal case's, which has no sizes.
fn after_nominal(lines: [Text]) -> List<Text> {
  expect lines[0].starts_with(`{"faults":[],"verdict":"ruled_out","solution":{`)
  lines[1..]
}

const between_sizes = `"reason":"a fit may lie between sizes, so try a smaller step"}`

test "--json gives a sweep's shown size, its solution there and the sizes that fit" with scenarios {
  model = powered_battery.with_faults([swept_short(from: 5.0, to: 12.0, step: 2.0)])
  with_tool(() => {
    expect after_nominal(json_lines(model)) == [
      `{"faults":["short"],"verdict":"consistent",`
        + `"sizes":[{"fault":"short","at":9,"fits":[[9,12]]}],`
        + solved_at(39.0, 19.0),
    ]
  })
}

test "--json has sizes under every verdict" with scenarios {
  short = swept_short(from: 1.0, to: 13.0, step: 6.0)
  leak = TestFault("leak").sweeping(:add, "battery.power_w", from: 0.1, to: 0.3, step: 0.1)
  broken =
    TestFault("broken").sweeping(:scale, "strap.conductance_w_k", from: 0.0, to: 0.2, step: 0.1)
  loose =
    TestFault("loose").sweeping(:scale, "strap.conductance_w_k", from: 0.0, to: 1.0, step: 0.01)
  model = powered_battery.with_faults([short, leak, broken, loose])
    .with_exclusive(["short", "leak", "broken", "loose"])
  with_tool(() => {
    expect after_nominal(json_lines(model)) == [
      `{"faults":["short"],"verdict":"undecided",`
        + `"sizes":[{"fault":"short","at":7,"fits":[]}],`
        + between_sizes,
      `{"faults":["leak"],"verdict":"ruled_out",`
        + `"sizes":[{"fault":"leak","at":0.3,"fits":[]}],`
        + solved_at(30.3, 10.3, -7.7),
      `{"faults":["broken"],"verdict":"undecided",`
        + `"sizes":[{"fault":"broken","at":0,"fits":[]}],`
        + `"reason":"battery has no heat path to a boundary"}`,
      `{"faults":["loose"],"verdict":"consistent",`
        + `"sizes":[{"fault":"loose","at":0.5,"fits":[[0.46,0.55]]}],`
        + solved_at(40.0, 10.0),
    ]
  })
}

test "a pair of sweeps can fit where neither does alone" with scenarios {
  model = powered_battery.with_faults([
    swept_wall(from: 0.0, to: 6.0, step: 2.0),
    swept_short(from: 2.0, to: 6.0, step: 2.0),
  ])
  with_tool(() => {
    expect after_nominal(json_lines(model)) == [
      `{"faults":["warm-wall"],"verdict":"ruled_out",`
        + `"sizes":[{"fault":"warm-wall","at":6,"fits":[]}],`
        + solved_at(36.0, 10.0, -2.0),
      `{"faults":["short"],"verdict":"ruled_out",`
        + `"sizes":[{"fault":"short","at":6,"fits":[]}],`
        + solved_at(36.0, 16.0, -2.0),
      `{"faults":["warm-wall","short"],"verdict":"consistent","sizes":[`
        + `{"fault":"warm-wall","at":6,"fits":[[2,6]]},{"fault":"short","at":4,"fits":[[2,6]]}],`
        + solved_at(40.0, 14.0),
    ]
  })
}

test "a pair of sweeps shows the first trial at an open square" with scenarios {
  model = powered_battery.with_faults([
    swept_wall(from: 0.0, to: 6.0, step: 3.0),
    swept_short(from: 0.0, to: 6.0, step: 3.0),
  ])
  with_tool(() => {
    expect after_nominal(json_lines(model.with_range("battery", min_c: 37.0, max_c: 38.0))) == [
      `{"faults":["warm-wall"],"verdict":"ruled_out",`
        + `"sizes":[{"fault":"warm-wall","at":6,"fits":[]}],`
        + solved_at(36.0, 10.0, -1.0),
      `{"faults":["short"],"verdict":"ruled_out",`
        + `"sizes":[{"fault":"short","at":6,"fits":[]}],`
        + solved_at(36.0, 16.0, -1.0),
      `{"faults":["warm-wall","short"],"verdict":"undecided","sizes":[`
        + `{"fault":"warm-wall","at":3,"fits":[]},{"fault":"short","at":0,"fits":[]}],`
        + between_sizes,
    ]
  })
}

test "a sweep that steps over one range is ruled out by another" with scenarios {
  model = powered_battery.with_faults([swept_short(from: 5.0, to: 15.0, step: 10.0)])
    .with_part("deck")
    .with_link("deck", "wall", conductance_w_k: 1.0)
    .with_range("deck", min_c: 24.0)
  with_tool(() => {
    expect after_nominal(json_lines(model)) == [
      `{"faults":["short"],"verdict":"ruled_out","sizes":[{"fault":"short","at":5,"fits":[]}],`
        + `"solution":{"temperatures_c":{"battery":35,"deck":20},`
        + `"misses":[{"part":"battery","miss_k":-3},{"part":"deck","miss_k":-4}],"heaters":[],`
        + `"heat_in":[{"source":"dissipation","watts":15,"hops":[]}],`
        + `"heat_out":[{"watts":15,"hops":[{"from":"battery","to":"wall","watts":15}]}]}}`,
    ]
  })
}

const swept_report = """
  4 cases: 1 consistent, 0 undecided, 3 ruled out.

  Observed
    battery  38 to 42 °C

  Faults
    warm-wall  ruled out alone  in pairs: 1 consistent
    short      ruled out alone  in pairs: 1 consistent

  Consistent
    warm-wall + short  battery at 40.00 °C; warm-wall at 3 (fits 1 to 3); short at 7 (fits 7)

  Ruled out, with the widest miss
    nominal    battery at 30.00 °C is 8.00 K too cold
    warm-wall  battery at 33.00 °C is 5.00 K too cold; warm-wall at 3
    short      battery at 37.00 °C is 1.00 K too cold; short at 7

  == warm-wall + short: consistent ==

  Changes
    wall.temperature_c  from 20 to 23
    battery.power_w     from 10 to 17

  Temperatures
    battery  40.00 °C  nominal 30.00 °C  observed 38 to 42 °C: fits

  Heat into battery
    17.00 W  100%  dissipation

  Heat out of battery
    17.00 W  100%  battery -[17.00 W]-> wall

  """

test "the text ends each line with its sizes, and explains the shown trial" with scenarios {
  model = powered_battery.with_faults([
    swept_wall(from: 1.0, to: 3.0, step: 1.0),
    swept_short(from: 3.0, to: 7.0, step: 4.0),
  ])
  with_tool(() => { expect output_for(model) == swept_report })
}

const opened_path_report = """
  2 cases: 1 consistent, 1 undecided, 0 ruled out.

  Observed
    battery  38 to 42 °C

  Faults
    touching  consistent alone  in no pairs

  Consistent
    touching  battery at 40.00 °C; touching at 0.75 (fits 0.75)

  Undecided, so still possible
    nominal  battery has no heat path to a boundary

  == nominal: undecided ==
  There's no solution: battery has no heat path to a boundary.

  == touching: consistent ==

  Changes
    strap.conductance_w_k  from 0 to 0.75
    battery.power_w        from 10 to 15

  Temperatures
    battery  40.00 °C  nominal undecided  observed 38 to 42 °C: fits

  Heat into battery
    15.00 W  100%  dissipation

  Heat out of battery
    15.00 W  100%  battery -[15.00 W]-> wall

  """

test "a sweep can open a heat path, and its change is listed in its place" with scenarios {
  touching = TestFault("touching")
    .sweeping(:set, "strap.conductance_w_k", from: 0.0, to: 1.0, step: 0.25)
    .adding("battery.power_w", 5.0)
  model = powered_battery.with_number("strap.conductance_w_k", 0.0).with_faults([touching])
  with_tool(() => {
    expect output_for(model, "--show nominal --show touching") == opened_path_report
  })
}

test "sizes that fit may form several runs, and --show has no solution at an open gap"
    with scenarios {
  model = powered_battery.with_faults([
    swept_wall(from: 0.0, to: 8.0, step: 1.0),
    swept_short(from: 0.0, to: 14.0, step: 7.0),
  ])
  with_tool(() => {
    report = output_for(model, "--show short+warm-wall --show short")
    expect table_under("Consistent", report)[1][1]
      == "battery at 40.00 °C; warm-wall at 3 (fits 1 to 5, 8); short at 7 (fits 0 to 7)"
    expect table_under("Undecided, so still possible", report)[0][1]
      == "a fit may lie between sizes, so try a smaller step; short at 7"
    expect table_under("Changes", report).map(row => row[1]) == ["from 20 to 23", "from 10 to 17"]
    expect report.ends_with(
      "== short: undecided ==\n"
        + "There's no solution: a fit may lie between sizes, so try a smaller step.\n"
    )
  })
}

test "the example's tear can be swept" with scenarios {
  torn = TestFault("torn-blanket")
    .sweeping(:scale, "insulation.radiation_m2", from: 4.0, to: 30.0, step: 1.0)
  model = example.with_faults([torn])
  with_tool(() => {
    expect table_under("Consistent", output_for(model))[0]
      == ["torn-blanket", "battery at 40.75 °C; torn-blanket at 12 (fits 11 to 14)"]
  })
}

test "a sweep with 102 sizes is refused, and so are two faults that set the same sweep"
    with scenarios {
  loose = TestFault("loose").sweeping(:set, "strap.conductance_w_k", from: 0.2, to: 0.8, step: 0.1)
  with_tool(() => {
    expect_refused(
      powered_battery.with_faults([
        swept_wall(from: 0.0, to: 100.0, step: 1.0),
        swept_short(from: 0.0, to: 100.5, step: 1.0),
      ]),
      "faults[1].add.battery.power_w: has more than 101 sizes, so try a larger step",
    )
    expect_refused(
      powered_battery.with_faults([loose, TestFault { ..loose, name: "cracked" }]),
      "exclusive: needs a group with 'loose' and 'cracked', "
        + "since they disagree about 'strap.conductance_w_k'",
    )
  })
}

test "a wrongly written sweep is reported ahead of a mistake in an earlier change" with scenarios {
  short = swept_short(from: 5.0, to: 1.0, step: 1.0).setting("cell.power_w", 3.0)
  with_tool(() => {
    expect_refused(
      powered_battery.with_faults([short]),
      "faults[0].add.battery.power_w: 'from' must be below 'to'",
    )
  })
}

test "a swept case follows from models with its sizes written in, in any order" (seed: u32)
    with scenarios {
  var rng = random.new(seed)
  var model = random_swept_model(edit rng)
  rng.shuffle(edit model.faults)
  var reversed = copy model
  reversed.faults.reverse()
  with_tool(() => {
    expected = slow_model.cases(model).map(case => expected_line(model, case))
    expect reported(model) == expected

    mirrored = reported(reversed).map(line => Reported { ..line, sizes: line.sizes.reversed() })
    expect by_faults(mirrored) == by_faults(expected)
  })
}

test "sweeps beside a given fault follow from models with their sizes written in" (seed: u32)
    with scenarios {
  var rng = random.new(seed)
  var model = random_swept_model(edit rng)
  given = copy (model.faults.first() else return).name
  model.faults[0] = without_sweep(model.faults[0], sweep => sweep.to)
  rng.shuffle(edit model.faults)
  with_tool(() => {
    expect reported(model, "--given '{given}'")
      == slow_model.cases_given(model, given).map(case => expected_line(model, case, given))
  })
}
