// Slips: changes that have nothing to act on, for which a model is refused.
import server/scenarios
import ../main { with_tool }
import ../testing/reports { expect_refused, outcomes }
import ../testing/samples { bare_battery, example, powered_battery }
import ../testing/test_model { TestFault, TestModel }

const scale_advice = "so scaling it changes nothing. Give it as 0 if that's meant"
const area_advice = "so its absorptivity changes nothing. Give the area as 0 if that's meant"

test "a slip of one field in the example is refused" with scenarios {
  torn = TestFault("torn-blanket").scaling("insulation.conductance_w_k", 12.0)
  darkened = TestFault("dark-radiator").setting("battery.absorptivity", 0.5)
  with_tool(() => {
    expect_refused(
      example.with_faults([torn]),
      "faults[0].scale: 'insulation' gives no conductance_w_k, {scale_advice}",
    )
    expect_refused(
      example.with_faults([darkened]),
      "faults[3].set: 'battery' gives no sunlit_area_m2, {area_advice}",
    )
  })
}

test "a field that's missing or null can't be scaled, but a written 0 can" with scenarios {
  loose = TestFault("loose").scaling("strap.radiation_m2", 0.5)
  both = TestFault("loose").scaling("strap.conductance_w_k", 0.5).scaling("strap.radiation_m2", 0.5)
  message = "faults[0].scale: 'strap' gives no radiation_m2, {scale_advice}"
  with_tool(() => {
    expect_refused(powered_battery.with_faults([loose]), message)
    expect_refused(powered_battery.with_null("strap.radiation_m2").with_faults([both]), message)
    expect outcomes(powered_battery.with_number("strap.radiation_m2", 0.0).with_faults([loose]))
      == ["nominal: ruled out at 30", "loose: ruled out at 30"]
  })
}

test "absorptivity needs an area, even if the fault's other changes work" with scenarios {
  loose = TestFault("loose").scaling("strap.conductance_w_k", 0.5)
  burnt = TestFault("burnt").setting("battery.absorptivity", 0.9).adding("battery.power_w", 5.0)
  with_tool(() => {
    expect_refused(
      powered_battery.with_faults([loose, burnt]),
      "faults[1].set: 'battery' gives no sunlit_area_m2, {area_advice}",
    )
  })
}

const dark = TestFault("dark").setting("battery.absorptivity", 0.75)

test "a scale can act on what a partner sets, but not on what it adds" with scenarios {
  surge = TestFault("surge").scaling("battery.power_w", 2.0)
  sets_power = TestFault("left-on").setting("battery.power_w", 10.0)
  adds_power = TestFault("left-on").adding("battery.power_w", 10.0)
  with_tool(() => {
    expect outcomes(bare_battery.with_faults([surge, sets_power])) == [
      "nominal: ruled out at 20",
      "surge: ruled out at 20",
      "left-on: ruled out at 30",
      "surge + left-on: consistent at 40",
    ]
    expect_refused(
      bare_battery.with_faults([adds_power, surge, dark]),
      "faults[1].scale: 'battery' gives no power_w, {scale_advice}",
    )
  })
}

test "absorptivity can act on an area that another fault adds, unless they're exclusive"
    with scenarios {
  bare = TestFault("bare").adding("battery.sunlit_area_m2", 0.016)
  model = bare_battery
    .with_number("battery.power_w", 8.0)
    .with_number("battery.absorptivity", 0.25)
    .with_faults([dark, bare])
  with_tool(() => {
    expect outcomes(model) == [
      "nominal: ruled out at 28",
      "dark: ruled out at 28",
      "bare: ruled out at 32",
      "dark + bare: consistent at 40",
    ]
    expect_refused(
      model.with_exclusive(["dark", "bare"]),
      "faults[0].set: 'battery' gives no sunlit_area_m2, {area_advice}",
    )
  })
}

test "a fault is its own partner, even in an exclusive group" with scenarios {
  surge = TestFault("surge").setting("battery.power_w", 10.0).scaling("battery.power_w", 2.0)
  idle = TestFault("idle").scaling("strap.conductance_w_k", 1.0).adding("battery.power_w", 0.0)
  with_tool(() => {
    expect outcomes(bare_battery.with_faults([surge, idle]).with_exclusive(["surge", "idle"]))
      == ["nominal: ruled out at 20", "surge: consistent at 40", "idle: ruled out at 20"]
  })
}

test "a written area or solar flux of 0 is taken as meant" with scenarios {
  (area, flux) = each((0.0, 1000.0), (1.0, 0.0))
  lit = TestModel { ..bare_battery, solar_flux_w_m2: flux }
  model = lit.with_number("battery.sunlit_area_m2", area).with_faults([dark])
  with_tool(() => {
    expect outcomes(model) == ["nominal: ruled out at 20", "dark: ruled out at 20"]
  })
}
