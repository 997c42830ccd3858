// Which of the unit's heat paths the reports list.
import server/scenarios
import ../main { with_tool }
import ../testing/reports { output_for, reported, table_under }
import ../testing/samples { bare_battery }
import ../testing/test_model { TestModel }

// The unit isn't the first part, nor its heater the first heater, and each side of its budget has a
// path that's too small to show. It gains 15 W, and loses 0.75 W for each degree above 0 °C.
const sunlit = TestModel(`
  {
    "unit": "box",
    "solar_flux_w_m2": 1000,
    "parts": [
      {"name": "panel", "sunlit_area_m2": 0.009},
      {"name": "arm", "power_w": 1},
      {"name": "box", "power_w": 4.5},
      {"name": "plate"}
    ],
    "boundaries": [{"name": "wall", "temperature_c": 0}],
    "links": [
      {"from": "panel", "to": "arm", "conductance_w_k": 1},
      {"from": "arm", "to": "box", "conductance_w_k": 1},
      {"from": "box", "to": "plate", "conductance_w_k": 1.4},
      {"from": "plate", "to": "wall", "conductance_w_k": 1.4},
      {"from": "box", "to": "wall", "conductance_w_k": 0.05}
    ],
    "heaters": [
      {"name": "dead", "part": "plate", "power_w": 0, "setpoint_c": 50},
      {"name": "weak", "part": "box", "power_w": 0.5, "setpoint_c": 50}
    ],
    "observed": [{"part": "box", "min_c": 19}]
  }
  `)

const sunlit_report = """
  1 case: 1 consistent, 0 undecided, 0 ruled out.
  The nominal case is consistent, so the observations don't need a fault.

  Observed
    box  at least 19 °C

  Consistent
    nominal  box at 20.00 °C

  == nominal: consistent ==

  Temperatures
    panel  39.00 °C  nominal 39.00 °C
    arm    30.00 °C  nominal 30.00 °C
    box    20.00 °C  nominal 20.00 °C  observed at least 19 °C: fits
    plate  10.00 °C  nominal 10.00 °C

  Heaters
    dead  0.00 W  off (no power)
    weak  0.50 W  fully on

  Heat into box
    10.00 W  67%  sunlight: panel -[9.00 W]-> arm -[10.00 W]-> box
     4.50 W  30%  dissipation
     0.50 W   3%  smaller paths

  Heat out of box
    14.00 W  93%  box -[14.00 W]-> plate -[14.00 W]-> wall
     1.00 W   7%  smaller paths

  """

test "the unit's paths are shown, with the smaller ones added up" with scenarios {
  with_tool(() => { expect output_for(sunlit) == sunlit_report })
}

// A battery whose heater is fully on.
fn fully_heated(own_w: F64, heater_w: F64) -> TestModel {
  bare_battery.with_number("battery.power_w", own_w)
    .with_heater("h", "battery", power_w: heater_w, setpoint_c: 99.0)
}

test "a path with exactly a tenth of the largest is listed, and one with less isn't"
    with scenarios {
  (own_w, heater_w, listed_w): (F64, F64, List<F64>) =
    each((1.1, 11.0, [11.0, 1.1]), (1.199, 12.0, [12.0]), (1.2, 12.0, [12.0, 1.2]))
  with_tool(() => {
    solved = reported(fully_heated(own_w, heater_w))[0].solved()
    expect solved.heat_in.map(path => path.watts) == listed_w
  })
}

test "a path with exactly a microwatt is listed" with scenarios {
  model = bare_battery
    .with_number("battery.power_w", 1e-6)
    .with_number("wall.temperature_c", 0.0)
    .with_number("strap.conductance_w_k", each(0.5, 0.7))
  with_tool(() => {
    expect reported(model)[0].solved().heat_out.map(path => path.watts) == [0.000001]
  })
}

test "smaller paths with exactly 0.5% of their side are added up" with scenarios {
  with_tool(() => {
    report = output_for(fully_heated(own_w: 0.0007, heater_w: 0.1393), "--show nominal")
    expect table_under("Heat into battery", report).map(row => row[2])
      == ["heaters", "smaller paths"]
  })
}

const faint_report = """
  1 case: 1 consistent, 0 undecided, 0 ruled out.
  The nominal case is consistent, so the observations don't need a fault.

  Observed
    battery  at least 20 °C

  Consistent
    nominal  battery at 20.90 °C

  == nominal: consistent ==

  Temperatures
    battery  20.90 °C  nominal 20.90 °C  observed at least 20 °C: fits

  Heat into battery
    0.0000018 W  100%  dissipation

  """

test "the text leaves out a side whose paths are each under a microwatt" with scenarios {
  model = TestModel(`
    {
      "unit": "battery",
      "parts": [{"name": "battery", "power_w": 1.8e-6}],
      "boundaries": [{"name": "wall", "temperature_c": 20}, {"name": "floor", "temperature_c": 20}],
      "links": [
        {"from": "battery", "to": "wall", "conductance_w_k": 1e-6},
        {"from": "battery", "to": "floor", "conductance_w_k": 1e-6}
      ],
      "observed": [{"part": "battery", "min_c": 20}]
    }
    `)
  with_tool(() => { expect output_for(model) == faint_report })
}
