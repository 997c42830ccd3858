// Models that several files' tests start from.
import ./test_model { TestFault, TestModel }

pub const example_source: [u8] = embed "../../examples/battery.json"
pub const example = TestModel(example_source)

// It only conducts, so it's easy to work by hand. The box loses 0.5 W for each degree above 0 °C,
// and has 4 W of its own. The heater adds 1 W to hold it at 10 °C.
pub const box = TestModel(`
  {
    "unit": "box",
    "parts": [{"name": "box", "power_w": 4}, {"name": "plate"}],
    "boundaries": [{"name": "wall", "temperature_c": 0}],
    "links": [
      {"name": "strap", "from": "box", "to": "plate", "conductance_w_k": 1},
      {"from": "plate", "to": "wall", "conductance_w_k": 1}
    ],
    "heaters": [{"name": "patch", "part": "box", "power_w": 6, "setpoint_c": 10}],
    "faults": [
      {"name": "welded", "description": "The thermostat has welded shut", "stuck_on": ["patch"]},
      {"name": "short", "add": {"box.power_w": 6}},
      {"name": "snapped", "set": {"strap.conductance_w_k": 0}}
    ],
    "exclusive": [["snapped", "welded"]],
    "observed": [{"part": "box", "min_c": 19, "max_c": 21}, {"part": "plate", "max_c": 12}]
  }
  `)

// A battery that's 1 K above 20 °C for each watt that it gains. It leaves out all that it can.
pub const bare_battery = TestModel(`
  {
    "unit": "battery",
    "solar_flux_w_m2": 1000,
    "parts": [{"name": "battery"}],
    "boundaries": [{"name": "wall", "temperature_c": 20}],
    "links": [{"name": "strap", "from": "battery", "to": "wall", "conductance_w_k": 1}],
    "observed": [{"part": "battery", "min_c": 38, "max_c": 42}]
  }
  `)

// It's at 30 °C, so it takes a fault to bring it into its range.
pub const powered_battery = bare_battery.with_number("battery.power_w", 10.0)

const heated_battery_faults = [
  TestFault { name: "open", stuck_off: ["warmer"] },
  TestFault { name: "welded", stuck_on: ["warmer"] },
  TestFault("short").adding("battery.power_w", 6.0),
]

// Its heater adds 2 W to hold it at 32 °C.
pub const heated_battery = powered_battery.with_faults(heated_battery_faults)
  .with_exclusive(["welded", "open"])
  .with_heater("warmer", "battery", power_w: 8.0, setpoint_c: 32.0)

// The end of a line of --json for the bare or the powered battery, if all of its heat is its own.
pub fn solved_at(celsius: F64, watts: F64, miss_k: F64? = none) -> Text {
  miss = miss_k.map(size => `{"part":"battery","miss_k":` + "{size}}") else ""
  template = `"solution":{"temperatures_c":{"battery":CELSIUS},"misses":[MISS],"heaters":[],`
    + `"heat_in":[{"source":"dissipation","watts":WATTS,"hops":[]}],`
    + `"heat_out":[{"watts":WATTS,"hops":[{"from":"battery","to":"wall","watts":WATTS}]}]}}`
  template.replace("CELSIUS", "{celsius}").replace("WATTS", "{watts}").replace("MISS", miss)
}

// A tank that loses 0.2 W for each degree above 0 °C, so it takes 3 W to hold it at 15 °C.
pub const held_tank = TestModel(`
  {
    "unit": "tank",
    "parts": [{"name": "tank"}],
    "boundaries": [{"name": "wall", "temperature_c": 0}],
    "links": [{"name": "mount", "from": "tank", "to": "wall", "conductance_w_k": 0.2}],
    "heaters": [{"name": "h", "part": "tank", "power_w": 100, "setpoint_c": 15}],
    "observed": [{"part": "tank", "min_c": 14, "max_c": 16}]
  }
  `)
