// Random model files, and a plain account of what their faults do, written from the README.
import big { Integer }
import json { Json }
import random
import ./drawn { random_network }
import ../model_file
import ../network { Network }
import ../study

pub data DrawnFault {
  name: Text,
  set: Map<Text, F64> = Map(),
  scale: Map<Text, F64> = Map(),
  add: Map<Text, F64> = Map(),
  stuck_on: List<Text> = [],
  stuck_off: List<Text> = [],
}

pub data DrawnRange { part: Text, min_c: F64, max_c: F64 }

DrawnFault is Json
DrawnRange is Json

// A part, boundary, link or heater. `list` is the field of the model that it goes in.
pub data Entry { list: Text, name: Text, texts: Map<Text, Text> = Map(), numbers: Map<Text, F64> }

pub data DrawnModel {
  unit: Text,
  entries: List<Entry>,
  observed: List<DrawnRange>,
  faults: List<DrawnFault> = [],
  exclusive: List<List<Text>> = [],
}

pub fn DrawnModel.source(self) -> Text {
  var members: List<Text> = [
    member("unit", json.encode(@unit)),
    member("observed", json.encode(@observed)),
    member("faults", json.encode(@faults)),
    member("exclusive", json.encode(@exclusive)),
  ]

  for list in ["parts", "boundaries", "links", "heaters"] {
    objects = @entries.filter(entry => entry.list == list).map(entry => entry.source())
    members.push(member(list, "[{objects.join(",")}]"))
  }

  object(members)
}

fn Entry.source(self) -> Text {
  texts = @texts.map((field, text) => member(field, json.encode(text)))
  numbers = @numbers.map((field, number) => member(field, json.encode(number)))
  object(texts + numbers + [member("name", json.encode(@name))])
}

fn member(name: Str, value: Str) -> Text { "{json.quote(name)}:{value}" }

fn object(members: [Text]) -> Text { "\{{members.join(",")}}" }

// The ranges that a case is judged by.
pub fn DrawnModel.ranges(self) -> List<DrawnRange> {
  @observed.map(range => {
    DrawnRange {
      ..range,
      min_c: widened(range.min_c, :floor),
      max_c: widened(range.max_c, :ceiling),
    }
  })
}

fn widened(end: F64, rounding: Round) -> F64 {
  (digits, exponent) = end.decimal_digits() else panic("an end is finite")
  if exponent >= -6 { return end }
  divisor = Integer.from_int(10).pow(-6 - exponent)
  millionths = Integer.from_int(digits).div_rounded(divisor, rounding)?.to_int()
  F64.from_decimal(millionths else panic("it has fewer digits than before"), -6)
}

// The faults of each case that has to be tried.
pub fn DrawnModel.cases(self) -> List<List<Text>> {
  names = @faults.map(fault => fault.name)
  var cases: List<List<Text>> = [[]]
  for name in names { cases.push([name]) }
  for at, first in names {
    for second in names[at + 1..] {
      is_excluded = @exclusive.any(group => group.has(first) and group.has(second))
      if not is_excluded { cases.push([first, second]) }
    }
  }

  cases
}

// A fault can be in one of these cases only if it may be paired with the given one.
pub fn DrawnModel.cases_given(self, given: Str) -> List<List<Text>> {
  partners = @cases().filter(case => case.has(given)).flat_map(case => case)
  @cases().filter(case => case.all(fault => fault != given and partners.has(fault)))
}

// The model with these faults' numbers written into it. Only a fault can stick a heater, so one is
// left if that's needed. Either way, its last case stands for these faults.
pub fn DrawnModel.built_in(self, names: [Text]) -> DrawnModel {
  present = @faults.filter(fault => names.has(fault.name))
  var model = DrawnModel { ..self, faults: [], exclusive: [] }
  for edit entry in model.entries {
    for field in entry.numbers.keys() {
      quantity = "{entry.name}.{field}"
      edit value = entry.numbers[field]
      for fault in present { value = fault.set.get(quantity) else value }
      for fault in present { value *= fault.scale.get(quantity) else 1.0 }
      for fault in present { value += fault.add.get(quantity) else 0.0 }
    }
  }

  stuck_on = present.flat_map(fault => fault.stuck_on)
  stuck_off = present.flat_map(fault => fault.stuck_off)
  if stuck_on.size + stuck_off.size > 0 {
    model.faults.push(DrawnFault { name: "stuck", stuck_on, stuck_off })
  }

  model
}

// The same model, with some of the zeros that it needn't write left out.
pub fn DrawnModel.without_zeros(self, edit rng: random.Rng) -> DrawnModel {
  var model = copy self
  for edit entry in model.entries {
    if entry.list != "parts" and entry.list != "links" { continue }
    entry.numbers.retain(
      (field, value) => value != 0.0 or field == "absorptivity" or rng.chance(0.5)
    )
  }

  model
}

// A message for each change of one fault that has nothing to act on.
pub fn DrawnModel.slips_in(self, at: Size) -> List<Text> {
  fault = @faults[at]
  names = @cases().filter(case => case.has(fault.name)).flat_map(case => case)
  partners = @faults.filter(other => names.has(other.name))
  var slips = List<Text>()
  for quantity, _ in fault.scale {
    if @gives(quantity) or partners.any(other => is_positive(other.set, quantity)) { continue }
    (owner, some(field)) = quantity.cut_last('.') else panic("a quantity has a dot")
    slips.push(
      "faults[{at}].scale: '{owner}' gives no {field}, "
        + "so scaling it changes nothing. Give it as 0 if that's meant"
    )
  }

  for entry in @entries {
    area = "{entry.name}.sunlit_area_m2"
    is_supplied =
      partners.any(other => is_positive(other.set, area) or is_positive(other.add, area))
    if @gives(area) or is_supplied { continue }
    for (operation, amounts) in [("set", fault.set), ("scale", fault.scale), ("add", fault.add)] {
      if amounts.has("{entry.name}.absorptivity") {
        slips.push(
          "faults[{at}].{operation}: '{entry.name}' gives no sunlit_area_m2, "
            + "so its absorptivity changes nothing. Give the area as 0 if that's meant"
        )
      }
    }
  }

  slips
}

fn DrawnModel.gives(self, quantity: Str) -> Bool {
  @entries.any(entry => entry.numbers.any((field, _) => "{entry.name}.{field}" == quantity))
}

fn is_positive(amounts: Map<Text, F64>, quantity: Str) -> Bool {
  amounts.get(quantity) is some(amount) and amount > 0.0
}

// A model that has no mistakes. It's small, so that its faults often touch the same things.
pub fn random_model(edit rng: random.Rng) -> DrawnModel {
  network = random_network(edit rng, 3, 0.5)
  unit = network.parts[rng.below(network.parts.size)].name
  var model = DrawnModel {
    unit,
    entries: entries_of(network),
    observed: [DrawnRange { part: unit, min_c: 0.0, max_c: 0.0 }],
  }

  for number in 0..rng.below(7) {
    fault = random_fault(edit rng, "fault {number}", model.entries)
    for earlier in model.faults {
      if do_clash(earlier, fault) { model.exclusive.push([fault.name, earlier.name]) }
    }

    model.faults.push(fault)
  }

  if model.faults.size >= 3 and rng.chance(0.5) {
    model.exclusive.push(rng.sample(model.faults.map(fault => fault.name), 3))
  }

  model.observed = ranges_near_a_case(edit rng, model)
  model
}

fn entries_of(network: Network) -> List<Entry> {
  var entries = List<Entry>()
  for part in network.parts {
    numbers = Map<Text, F64>.of_pairs([
      ("power_w", part.power_w),
      ("sunlit_area_m2", part.sunlit_area_m2),
      ("absorptivity", part.absorptivity),
    ])
    entries.push(Entry { list: "parts", name: part.name, numbers })
  }

  for boundary in network.boundaries {
    numbers = Map<Text, F64>.of_pairs([("temperature_c", boundary.temperature_c)])
    entries.push(Entry { list: "boundaries", name: boundary.name, numbers })
  }

  for at, link in network.links {
    entries.push(Entry {
      list: "links",
      name: "link {at}",
      texts: Map.of_pairs([("from", network.name(link.from)), ("to", network.name(link.to))]),
      numbers: Map.of_pairs([
        ("conductance_w_k", link.conductance_w_k),
        ("radiation_m2", link.radiation_m2),
      ]),
    })
  }

  for at, heater in network.heaters {
    entries.push(Entry {
      list: "heaters",
      name: "heater no. {at}",
      texts: Map.of_pairs([("part", network.name(heater.part))]),
      numbers: Map.of_pairs([("power_w", heater.power_w), ("setpoint_c", heater.setpoint_c)]),
    })
  }

  entries
}

// It's possible alone, but may cut a link, or take away more than a second such fault leaves.
fn random_fault(edit rng: random.Rng, name: Str, entries: [Entry]) -> DrawnFault {
  var fault = DrawnFault { name }
  for entry in rng.sample(entries, rng.between(1, 3)) {
    if entry.list == "heaters" and rng.chance(0.6) {
      if rng.chance(0.5) {
        fault.stuck_on.push(entry.name)
      } else {
        fault.stuck_off.push(entry.name)
      }

      continue
    }

    for field in rng.sample(entry.numbers.keys(), rng.between(1, entry.numbers.size)) {
      quantity = "{entry.name}.{field}"
      match rng.below(4) {
        0 => fault.set[quantity] = 0.5 * F64(rng.below(2))
        1 if not field.ends_with("_c") => fault.scale[quantity] = 0.2 + 0.8 * rng.float()
        2 if field != "absorptivity" => fault.add[quantity] = 0.1 * F64(rng.between(1, 3))
        else => fault.add[quantity] = -0.6 * entry.numbers[field]
      }
    }
  }

  fault
}

fn do_clash(a: DrawnFault, b: DrawnFault) -> Bool {
  a.set.any((quantity, ours) => b.set.get(quantity) is some(theirs) and theirs != ours)
    or a.stuck_on.any(heater => b.stuck_off.has(heater))
    or a.stuck_off.any(heater => b.stuck_on.has(heater))
}

// Ranges that were drawn blindly would rule nearly everything out.
fn ranges_near_a_case(edit rng: random.Rng, drawn: DrawnModel) -> List<DrawnRange> {
  model = model_file.parse(drawn.source())
  states = study.run(model, 1000).filter_map(finding => {
    if finding.solution is :converged(state) { state } else { none }
  })

  state = rng.choice(states) else panic("the nominal case converges")
  List.filled_by(rng.between(1, 3), _ => {
    part = rng.below(model.network.parts.size)
    DrawnRange {
      part: model.network.name(part),
      min_c: max(state.celsius(part) - 0.1 * rng.float(), -273.15),
      max_c: state.celsius(part) + 0.1 * rng.float(),
    }
  })
}
