// Random model files.
import random
import ./drawn { random_network }
import ./slow_model
import ./test_model { Entry, TestFault, TestModel, TestRange }
import ../model_file
import ../network { Network }
import ../study

// A model that has no mistakes. It's small, so that its faults often touch the same things.
pub fn random_model(edit rng: random.Rng) -> TestModel {
  network = random_network(edit rng, 3, 0.5)
  unit = network.parts[rng.below(network.parts.size)].name
  var model = TestModel {
    unit,
    entries: entries_of(network),
    observed: [TestRange { part: unit, min_c: 0.0, max_c: 0.0 }],
  }

  for number in 0..rng.below(7) {
    fault = random_fault(edit rng, "fault {number}", model.entries)
    for earlier in model.faults {
      if do_clash(earlier, fault) { model.exclusive.push([fault.name, earlier.name]) }
    }

    model.faults.push(fault)
  }

  if model.faults.size >= 3 and rng.chance(0.5) {
    model.exclusive.push(rng.sample(model.faults.map(fault => fault.name), 3))
  }

  model.observed = ranges_near_a_case(edit rng, model)
  model
}

fn entries_of(network: Network) -> List<Entry> {
  var entries = List<Entry>()
  for part in network.parts {
    numbers = Map<Text, F64>.of_pairs([
      ("power_w", part.power_w),
      ("sunlit_area_m2", part.sunlit_area_m2),
      ("absorptivity", part.absorptivity),
    ])
    entries.push(Entry { list: "parts", name: part.name, numbers })
  }

  for boundary in network.boundaries {
    numbers = Map<Text, F64>.of_pairs([("temperature_c", boundary.temperature_c)])
    entries.push(Entry { list: "boundaries", name: boundary.name, numbers })
  }

  for at, link in network.links {
    entries.push(Entry {
      list: "links",
      name: "link {at}",
      texts: Map.of_pairs([("from", network.name(link.from)), ("to", network.name(link.to))]),
      numbers: Map.of_pairs([
        ("conductance_w_k", link.conductance_w_k),
        ("radiation_m2", link.radiation_m2),
      ]),
    })
  }

  for at, heater in network.heaters {
    entries.push(Entry {
      list: "heaters",
      name: "heater no. {at}",
      texts: Map.of_pairs([("part", network.name(heater.part))]),
      numbers: Map.of_pairs([("power_w", heater.power_w), ("setpoint_c", heater.setpoint_c)]),
    })
  }

  entries
}

// It's possible alone, but may cut a link, or take away more than a second such fault leaves.
fn random_fault(edit rng: random.Rng, name: Str, entries: [Entry]) -> TestFault {
  var fault = TestFault { name }
  for entry in rng.sample(entries, rng.between(1, 3)) {
    if entry.list == "heaters" and rng.chance(0.6) {
      if rng.chance(0.5) {
        fault.stuck_on.push(entry.name)
      } else {
        fault.stuck_off.push(entry.name)
      }

      continue
    }

    for field in rng.sample(entry.numbers.keys(), rng.between(1, entry.numbers.size)) {
      quantity = "{entry.name}.{field}"
      match rng.below(4) {
        0 => fault.set[quantity] = :number(0.5 * F64(rng.below(2)))
        1 if not field.ends_with("_c") => fault.scale[quantity] = :number(0.2 + 0.8 * rng.float())
        2 if field != "absorptivity" => fault.add[quantity] = :number(0.1 * F64(rng.between(1, 3)))
        else => fault.add[quantity] = :number(-0.6 * entry.numbers[field])
      }
    }
  }

  fault
}

fn do_clash(a: TestFault, b: TestFault) -> Bool {
  a.set.any((quantity, ours) => b.set.get(quantity) is some(theirs) and theirs != ours)
    or a.stuck_on.any(heater => b.stuck_off.has(heater))
    or a.stuck_off.any(heater => b.stuck_on.has(heater))
}

// Ranges that were drawn blindly would rule nearly everything out.
fn ranges_near_a_case(edit rng: random.Rng, drawn: TestModel) -> List<TestRange> {
  model = model_file.parse(drawn.source())
  states = study.run(model, 1000).filter_map(finding => {
    if finding.solution is :converged(state) { state } else { none }
  })

  state = rng.choice(states) else panic("the nominal case converges")
  List.filled_by(rng.between(1, 3), _ => {
    part = rng.below(model.network.parts.size)
    TestRange {
      part: model.network.name(part),
      min_c: max(state.celsius(part) - 0.1 * rng.float(), -273.15),
      max_c: state.celsius(part) + 0.1 * rng.float(),
    }
  })
}

// The same model, with some of the zeros that it needn't write left out.
pub fn without_zeros(edit rng: random.Rng, take model: TestModel) -> TestModel {
  for edit entry in model.entries {
    if entry.list != "parts" and entry.list != "links" { continue }
    entry.numbers.retain(
      (field, value) => value != 0.0 or field == "absorptivity" or rng.chance(0.5)
    )
  }

  model
}

// A model with no faults, whose heat flows are all scaled by one factor, down to a millionth.
pub fn random_scaled_model(edit rng: random.Rng) -> TestModel {
  var model = slow_model.built_in(random_model(edit rng), [])
  factor = (10.0).pow(-6.0 * rng.float())
  for edit entry in model.entries {
    for field in ["power_w", "sunlit_area_m2", "conductance_w_k", "radiation_m2"] {
      if edit entry.numbers.get(field) is some(value) { value *= factor }
    }
  }

  model
}
