// Which heaters are reported as off, cycling or fully on.
import random
import server/scenarios
import ../main { with_tool }
import ../testing/drawn_model { random_scaled_model }
import ../testing/reports { ReportedHeater, output_for, reported, table_under }
import ../testing/samples { example, heated_battery, held_tank }
import ../testing/test_model { TestFault }

const stuck_off_report = """
  6 cases: 1 consistent, 0 undecided, 5 ruled out.

  Observed
    battery  38 to 42 °C

  Faults
    open    ruled out alone   in pairs: 1 ruled out
    welded  consistent alone  in pairs: 1 ruled out
    short   ruled out alone   in pairs: 2 ruled out

  Consistent
    welded  battery at 38.00 °C

  Ruled out, with the widest miss
    nominal         battery at 32.00 °C is 6.00 K too cold
    open            battery at 30.00 °C is 8.00 K too cold
    short           battery at 36.00 °C is 2.00 K too cold
    open + short    battery at 36.00 °C is 2.00 K too cold
    welded + short  battery at 44.00 °C is 2.00 K too warm

  Mutually exclusive, so not tried
    open + welded

  == open: ruled out ==

  Temperatures
    battery  30.00 °C  nominal 32.00 °C  observed 38 to 42 °C: 8.00 K too cold

  Heaters
    warmer  0.00 W  off (stuck)

  Heat into battery
    10.00 W  100%  dissipation

  Heat out of battery
    10.00 W  100%  battery -[10.00 W]-> wall

  """

test "a heater that's stuck off stays off below its setpoint, and the text says why"
    with scenarios {
  with_tool(() => {
    expect output_for(heated_battery, "--show open") == stuck_off_report
  })
}

test "a heater with as much power as it takes is cycling" with scenarios {
  model = example.with_number("tank-heater.power_w", each(1e9, 1e10))
  with_tool(() => {
    expect table_under("Heaters", output_for(model, "--show torn-blanket"))[1]
      == ["tank-heater", "2.82 W", "cycling, on under 0.1% of the time"]
  })
}

test "--json has a huge heater cycling with a duty of 0, and off if it isn't needed"
    with scenarios {
  (own_w, state, mean_power_w) = each(
    (3.0, "off", 0.0),
    (4.0, "off", 0.0),
    (0.0, "cycling", 3.0),
    (2.999999, "cycling", 0.000001),
  )
  model = held_tank.with_number("h.power_w", 1e10)
    .with_faults([TestFault("short").adding("tank.power_w", own_w)])
  with_tool(() => {
    expect reported(model)[1].solved().heaters
      == [ReportedHeater { name: "h", state, duty: 0.0, mean_power_w }]
  })
}

test "a small heater that isn't needed is off, with its part exactly at the setpoint"
    with scenarios {
  model = held_tank
    .with_number("h.power_w", 0.0001)
    .with_number("h.setpoint_c", 15.3)
    .with_number("mount.conductance_w_k", 10.0)
    .with_faults([TestFault("short").adding("tank.power_w", 153.0)])
  with_tool(() => {
    expect reported(model)[1].solved().heaters
      == [ReportedHeater { name: "h", state: "off", duty: 0.0, mean_power_w: 0.0 }]
  })
}

test "a held part's heater is cycling if it's needed at all, and else off, whatever its power" (
  seed: u32,
) with scenarios {
  var rng = random.new(seed)

  // The part loses so many microwatts at its setpoint, and makes all but a few of them itself.
  (tenths_k, milliwatts_per_k) = (rng.between(1, 3000), rng.between(1, (10).pow(rng.below(7))))
  lost = 100 * tenths_k * milliwatts_per_k
  needed = rng.choice([0, 1, rng.between(1, lost)]) else panic("there's a choice")
  enough = "{needed}".size - 6  // The least power of ten, in watts, that's sure to be enough.
  power_w = (10.0).powi(rng.between(enough, each(enough + 2, 20, 308)))
  model = held_tank
    .with_number("h.power_w", power_w)
    .with_number("h.setpoint_c", F64.from_decimal(tenths_k, -1))
    .with_number("mount.conductance_w_k", F64.from_decimal(milliwatts_per_k, -3))
    .with_faults([TestFault("short").adding("tank.power_w", F64.from_decimal(lost - needed, -6))])
  with_tool(() => {
    heater = reported(model)[1].solved().heaters[0]
    expect heater.mean_power_w == F64.from_decimal(needed, -6)
    expect heater.state == if needed == 0 { "off" } else { "cycling" }
    report = output_for(model, "--show short")
    expect table_under("Heaters", report)[0][2].starts_with(heater.state)
  })
}

test "no heater that gives heat is called off, in a model of any scale" (seed: u32) with scenarios {
  var rng = random.new(seed), model = random_scaled_model(edit rng)
  for edit entry in model.entries {
    if entry.list == "heaters" { entry.numbers["power_w"] *= (10.0).powi(rng.below(30)) }
  }

  with_tool(() => {
    solved = reported(model)[0].solved()
    for heater in solved.heaters { expect heater.state != "off" or heater.mean_power_w == 0.0 }
  })
}
