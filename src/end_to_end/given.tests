// --given, which takes a confirmed fault as present in every case.
import server/scenarios { CommandResult, run_command }
import ../main { with_tool }
import ../testing/reports { json_lines, outcomes, output_for, table_under }
import ../testing/samples { bare_battery, box, heated_battery, powered_battery, solved_at }
import ../testing/test_model { TestFault }

const loose_strap =
  TestFault("loose", "The strap has come loose").scaling("strap.conductance_w_k", 0.8)

const soft_short = TestFault("short", "A cell has a soft short").adding("battery.power_w", 4.0)

const warm_wall = TestFault("warm-wall").adding("wall.temperature_c", 3.0)

// It takes all three of its faults to explain the battery.
const three_faults = powered_battery.with_faults([loose_strap, soft_short, warm_wall])

// Its first two faults take away more power than there is, and its third has a sweep.
const drained = powered_battery.with_faults([
  TestFault("idle").adding("battery.power_w", -6.0),
  TestFault("shed").adding("battery.power_w", -5.0),
  TestFault("loose").sweeping(:scale, "strap.conductance_w_k", from: 0.1, to: 0.3, step: 0.1),
])

test "--json names the given fault, which adds after the others set and scale" with scenarios {
  surge = TestFault("surge").scaling("battery.power_w", 1.5)
  low_mode = TestFault("low-mode").setting("battery.power_w", 8.0)
  short = TestFault("short").adding("battery.power_w", 5.0)
  model = powered_battery.with_faults([surge, low_mode, short])
  with_tool(() => {
    expect json_lines(model, "--given short") == [
      `{"faults":[],"given":"short","verdict":"ruled_out",` + solved_at(35.0, 15.0, -3.0),
      `{"faults":["surge"],"given":"short","verdict":"consistent",` + solved_at(40.0, 20.0),
      `{"faults":["low-mode"],"given":"short","verdict":"ruled_out",` + solved_at(33.0, 13.0, -5.0),
      `{"faults":["surge","low-mode"],"given":"short","verdict":"ruled_out",`
        + solved_at(37.0, 17.0, -1.0),
    ]
  })
}

test "a given fault is in each trial of a sweep, and may make a value impossible" with scenarios {
  impossible = `"reason":"battery.power_w would be -1, but must be 0 or more"}`
  with_tool(() => {
    expect json_lines(drained, "--given idle") == [
      `{"faults":[],"given":"idle","verdict":"ruled_out",` + solved_at(24.0, 4.0, -14.0),
      `{"faults":["shed"],"given":"idle","verdict":"undecided",` + impossible,
      `{"faults":["loose"],"given":"idle","verdict":"consistent",`
        + `"sizes":[{"fault":"loose","at":0.2,"fits":[[0.2,0.2]]}],`
        + solved_at(40.0, 4.0),
      `{"faults":["shed","loose"],"given":"idle","verdict":"undecided",`
        + `"sizes":[{"fault":"loose","at":0.1,"fits":[]}],`
        + impossible,
    ]
  })
}

test "a case can mend a network that the given fault alone leaves undecided" with scenarios {
  snapped = TestFault("snapped").setting("strap.conductance_w_k", 0.0)
  touching = TestFault("touching").adding("strap.conductance_w_k", 0.5)
  with_tool(() => {
    report = output_for(powered_battery.with_faults([touching, snapped]), "--given snapped")
    expect table_under("Changes", report) == [["strap.conductance_w_k", "from 1 to 0.5"]]
    expect report.contains("battery  40.00 °C  nominal undecided")
  })
}

test "slips are judged without --given, which may supply a value or exclude its supplier"
    with scenarios {
  surge = TestFault("surge").scaling("battery.power_w", 2.0)
  left_on = TestFault("left-on").setting("battery.power_w", 10.0)
  model =
    bare_battery.with_faults([surge, left_on, warm_wall]).with_exclusive(["left-on", "warm-wall"])
  with_tool(() => {
    expect outcomes(model, "--given left-on")
      == ["nominal: ruled out at 30", "surge: consistent at 40"]
    expect outcomes(model, "--given warm-wall")
      == ["nominal: ruled out at 23", "surge: ruled out at 23"]
  })
}

const given_report = """
  4 cases: 1 consistent, 0 undecided, 3 ruled out.
  Given in every case: short.

  Observed
    battery  38 to 42 °C

  Faults
    loose      ruled out alone  in pairs: 1 consistent
    warm-wall  ruled out alone  in pairs: 1 consistent

  Consistent
    loose + warm-wall  battery at 40.50 °C

  Ruled out, with the widest miss
    nominal    battery at 34.00 °C is 4.00 K too cold
    loose      battery at 37.50 °C is 0.50 K too cold
    warm-wall  battery at 37.00 °C is 1.00 K too cold

  == loose + warm-wall: consistent ==
  short: A cell has a soft short
  loose: The strap has come loose

  Changes
    battery.power_w        from 10 to 14
    strap.conductance_w_k  from 1 to 0.8
    wall.temperature_c     from 20 to 23

  Temperatures
    battery  40.50 °C  nominal 34.00 °C  observed 38 to 42 °C: fits

  Heat into battery
    14.00 W  100%  dissipation

  Heat out of battery
    14.00 W  100%  battery -[14.00 W]-> wall

  """

test "the text keeps a given fault out of names and tables, but explains it first" with scenarios {
  options = each("", "--show warm-wall+loose")
  with_tool(() => {
    expect output_for(three_faults, "--given short {options}") == given_report
  })
}

const given_alone_report = """
  2 cases: 1 consistent, 0 undecided, 1 ruled out.
  Given in every case: welded.
  The nominal case is consistent, so the observations don't need another fault.

  Observed
    battery  38 to 42 °C

  Faults
    short  ruled out alone  in no pairs

  Consistent
    nominal  battery at 39.00 °C

  Ruled out, with the widest miss
    short  battery at 43.00 °C is 1.00 K too warm

  == nominal: consistent ==
  welded: The thermostat has welded shut

  Temperatures
    battery  39.00 °C  nominal 39.00 °C  observed 38 to 42 °C: fits

  Heaters
    warmer  9.00 W  fully on (stuck)

  Heat into battery
    10.00 W  53%  dissipation
     9.00 W  47%  heaters

  Heat out of battery
    19.00 W  100%  battery -[19.00 W]-> wall

  """

test "says so when the given fault is enough" with scenarios {
  welded = TestFault {
    name: "welded",
    description: "The thermostat has welded shut",
    stuck_on: ["warmer"],
  }

  model = powered_battery.with_faults([welded, soft_short])
    .with_heater("warmer", "battery", power_w: 9.0, setpoint_c: 10.0)
  with_tool(() => {
    expect output_for(model, "--given welded") == given_alone_report
  })
}

const unexplained_report = """
  2 cases: 0 consistent, 0 undecided, 2 ruled out.
  Given in every case: open.

  Observed
    battery  38 to 42 °C

  Faults
    short  ruled out alone  in no pairs

  Ruled out, with the widest miss
    nominal  battery at 30.00 °C is 8.00 K too cold
    short    battery at 36.00 °C is 2.00 K too cold

  Mutually exclusive, so not tried
    welded

  """

test "no case is explained if none is consistent with the given fault" with scenarios {
  with_tool(() => {
    expect output_for(heated_battery, "--given open") == unexplained_report
  })
}

test "a fault that the given one excludes is only listed as not tried" with scenarios {
  (given, excluded) = each(("welded", "snapped"), ("snapped", "welded"))
  with_tool(() => {
    report = run_command("box.json --given {given}").stdout
    expect report.starts_with("2 cases: ") and report.count(excluded) == 1
    expect table_under("Mutually exclusive, so not tried", report) == [[excluded]]
  })
}

test "a wrong --given, or a --show that clashes with it, exits with 2" with scenarios {
  is_given = "--show: 'short' is given, so leave it out of the case's name"
  is_excluded = "--show: those faults are mutually exclusive: 'snapped' and the given 'welded'"
  with_tool(() => {
    for (model, options, message) in [
      (three_faults, "--given nominal", "--given: no fault is named 'nominal'"),
      (three_faults, "--given loose+short", "--given: no fault is named 'loose+short'"),
      (drained, "--given loose", "--given: 'loose' has a sweep, so give it one size"),
      (three_faults, "--given short --show short", is_given),
      (three_faults, "--given short --show loose+short", is_given),
      (three_faults, "--given short --show 'short + loose'", is_given),
      (three_faults, "--given short --show loose+warm-wall+short", is_given),
      (box, "--given welded --show snapped", is_excluded),
      (box, "--given welded --show short+snapped", is_excluded),
      (
        heated_battery,
        "--given open --show short+welded",
        "--show: those faults are mutually exclusive: 'welded' and the given 'open'",
      ),
    ] {
      expect run_command("- {options}", input: model.source())
        == CommandResult { exit_code: 2, stderr: "heatcase: {message}\n" }
    }
  })
}

test "--given is refused a second time, even with the same fault" with scenarios {
  second = each("loose", "short")
  with_tool(() => {
    expect run_command("- --given short --given {second}", input: three_faults.source())
      == CommandResult {
        exit_code: 2,
        stderr: "heatcase: --given: can be used only once (see --help)\n",
      }
  })
}

test "a mistake in the model comes before a wrong --given or --show" with scenarios {
  options = each("--given torn", "--given loose", "--given idle --show idle")
  backward = drained.with_range("battery", min_c: 43.0, max_c: 42.0)
  with_tool(() => {
    expect run_command("- {options}", input: backward.source())
      == CommandResult { exit_code: 1, stderr: "heatcase: observed[0]: min_c is above max_c\n" }
  })
}
