{
  "unit": "battery",
  "parts": [
    {"name": "battery", "power_w": 8},
    {"name": "deck"},
    {"name": "avionics", "power_w": 45},
    {"name": "tank"},
    {"name": "blanket", "sunlit_area_m2": 0.3, "absorptivity": 0.45},
    {"name": "battery-radiator", "sunlit_area_m2": 0.02, "absorptivity": 0.2},
    {"name": "main-radiator", "sunlit_area_m2": 0.03, "absorptivity": 0.2}
  ],
  "boundaries": [{"name": "space", "temperature_c": -270}],
  "links": [
    {"name": "strap", "from": "battery", "to": "battery-radiator", "conductance_w_k": 1.5},
    {"name": "insulation", "from": "blanket", "to": "battery", "radiation_m2": 0.006},
    {"from": "battery", "to": "deck", "conductance_w_k": 0.15},
    {"from": "avionics", "to": "deck", "conductance_w_k": 5},
    {"from": "tank", "to": "deck", "conductance_w_k": 0.1},
    {"name": "heat-pipe", "from": "deck", "to": "main-radiator", "conductance_w_k": 8},
    {"from": "tank", "to": "space", "radiation_m2": 0.008},
    {"from": "blanket", "to": "space", "radiation_m2": 0.18},
    {"from": "battery-radiator", "to": "space", "radiation_m2": 0.08},
    {"from": "main-radiator", "to": "space", "radiation_m2": 0.15}
  ],
  "heaters": [
    {"name": "battery-heater", "part": "battery", "power_w": 15, "setpoint_c": 10},
    {"name": "tank-heater", "part": "tank", "power_w": 3, "setpoint_c": 15}
  ],
  "faults": [
    {
      "name": "torn-blanket",
      "description": "The blanket over the battery has torn, and its layers no longer insulate",
      "scale": {"insulation.radiation_m2": 12}
    },
    {
      "name": "heater-stuck-on",
      "description": "The battery's thermostat has welded shut",
      "stuck_on": ["battery-heater"]
    },
    {"name": "heater-open", "stuck_off": ["battery-heater"]},
    {
      "name": "dark-radiator",
      "description": "Outgassing has darkened the battery's radiator",
      "set": {"battery-radiator.absorptivity": 0.5}
    },
    {"name": "loose-strap", "scale": {"strap.conductance_w_k": 0.6}},
    {"name": "dry-heat-pipe", "set": {"heat-pipe.conductance_w_k": 1}}
  ],
  "exclusive": [["heater-stuck-on", "heater-open"]],
  "observed": [
    {"part": "battery", "min_c": 38, "max_c": 44},
    {"part": "avionics", "min_c": 18, "max_c": 28}
  ]
}
