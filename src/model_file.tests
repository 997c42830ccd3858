import random
import ./drawn_model { random_model }

const sample = `
  {
    "unit": "box",
    "parts": [
      {"name": "lid", "sunlit_area_m2": 2, "absorptivity": 0.5},
      {"name": "box", "power_w": 10}
    ],
    "boundaries": [{"name": "space", "temperature_c": -270}],
    "links": [
      {"from": "box", "to": "lid", "conductance_w_k": 3},
      {"name": "paint", "from": "lid", "to": "space", "radiation_m2": 4}
    ],
    "heaters": [{"name": "patch", "part": "box", "power_w": 20, "setpoint_c": 5}],
    "observed": [{"part": "box", "min_c": 30, "max_c": 35}, {"part": "lid", "min_c": -1}],
    "faults": [
      {"name": "peeled", "description": "The paint has peeled", "scale": {"paint.radiation_m2": 0.25}},
      {"name": "short", "set": {"patch.power_w": 40}, "add": {"box.power_w": 2}},
      {"name": "welded", "stuck_on": ["patch"]},
      {"name": "open", "stuck_off": ["patch"]}
    ],
    "exclusive": [["open", "welded"]]
  }
  `

test "reads the network and the observations" {
  model = parse(sample)
  expect model.network == Network {
    solar_flux_w_m2: 1361.0,
    parts: [
      Part { name: "lid", sunlit_area_m2: 2.0, absorptivity: 0.5 },
      Part { name: "box", power_w: 10.0 },
    ],
    boundaries: [Boundary { name: "space", temperature_c: -270.0 }],
    links: [
      Link { from: 1, to: 0, conductance_w_k: 3.0 },
      Link { from: 0, to: 2, radiation_m2: 4.0 },
    ],
    heaters: [Heater { name: "patch", part: 1, power_w: 20.0, setpoint_c: 5.0 }],
  }

  expect model.unit == 1
  expect model.observed == [
    Observation { part: 1, min_c: 30.0, max_c: 35.0 },
    Observation { part: 0, min_c: -1.0, max_c: F64.infinity() },
  ]
}

fn message_for(source: Str) -> Text {
  _ = parse(source) catch e { return e.message }
  "accepted"
}

// The message for the sample with one piece of it replaced.
fn refusal(before: Str, after: Str) -> Text { message_for(sample.replace(before, after)) }

test "broken JSON, a misspelled field or a number that's too large is refused" {
  expect refusal(`"power_w": 10`, `"power": 10`)
    == "parts[1].power: line 5: power isn't allowed here. Did you mean power_w?"
  expect refusal(`"power_w": 10`, `"power_w": 1e999`) == "parts[1].power_w: is out of range"
  expect refusal(`"box",`, `"box"`)
    == "the model: must be JSON, but has a syntax error at line 3, column 3"
}

test "a number outside its range is refused" {
  expect refusal(`"power_w": 10`, `"power_w": -1`) == "parts[1].power_w: must be 0 or more"
  expect refusal("0.5", "1.5") == "parts[0].absorptivity: must be from 0 to 1"
  expect refusal("-270", "-274") == "boundaries[0].temperature_c: must be -273.15 or more"
  expect refusal(": 4}", ": -4}") == "links[1].radiation_m2: must be 0 or more"
  expect refusal(": 20", ": -20") == "heaters[0].power_w: must be 0 or more"
  expect refusal(": 30", ": 36") == "observed[0]: min_c is above max_c"
}

test "a name that's unknown, of the wrong kind, repeated or unprintable is refused" {
  expect refusal(`"unit": "box"`, `"unit": "space"`) == "unit: no part is named 'space'"
  expect refusal(`"to": "lid"`, `"to": "top"`) == "links[0].to: no part or boundary is named 'top'"
  expect refusal(`"part": "lid"`, `"part": "top"`) == "observed[1].part: no part is named 'top'"
  expect refusal(`"name": "patch"`, `"name": "paint"`)
    == "heaters[0].name: a link is already named 'paint'"
  expect refusal("patch", each("", " a", `a\nb`)).starts_with("heaters[0].name: a name can't")
}

test "an entry that says nothing is refused" {
  expect refusal(`"to": "lid"`, `"to": "box"`) == "links[0]: joins 'box' to itself"
  expect refusal(`, "radiation_m2": 4`, "")
    == "links[1]: needs conductance_w_k, radiation_m2 or both"
  expect refusal(`, "min_c": -1`, "") == "observed[1]: needs min_c, max_c or both"
  expect refusal(`{"part": "box", "min_c": 30, "max_c": 35}, {"part": "lid", "min_c": -1}`, "")
    == "observed: needs at least one range"
}

test "reads the faults and which of them exclude each other" {
  model = parse(sample)
  expect model.faults.map(fault => fault.name) == ["peeled", "short", "welded", "open"]
  expect model.faults[0].description == "The paint has peeled"
  expect model.exclusive == [[3, 2]]
  expect faults.apply(model.network, model.faults[3..]).heaters[0].control == :stuck_off

  var expected = copy model.network
  expected.links[1].radiation_m2 = 1.0
  expected.parts[1].power_w = 12.0
  expected.heaters[0] = Heater { ..expected.heaters[0], power_w: 40.0, control: :stuck_on }
  expect faults.apply(model.network, model.faults[..3]) == expected
}

test "a fault that names no quantity is refused" {
  expect refusal("box.power_w", "box") == "faults[1].add: 'box' must be a name, a dot and a field"
  expect refusal("box.power_w", "bin.power_w") == "faults[1].add: nothing is named 'bin'"
  expect refusal("box.power_w", "box.mass")
    == "faults[1].add: a part has no 'mass'. It has power_w, sunlit_area_m2, absorptivity"
  expect refusal(`"stuck_on": ["patch"]`, `"stuck_on": ["box"]`)
    == "faults[2].stuck_on: no heater is named 'box'"
}

test "a fault that's empty or impossible is refused" {
  expect refusal(`, "stuck_on": ["patch"]`, "") == "faults[2]: changes nothing"
  expect refusal(`"box.power_w": 2`, `"box.power_w": -11`)
    == "faults[1]: box.power_w would be -1, but must be 0 or more"
  expect refusal("paint.radiation_m2", "patch.setpoint_c")
    == "faults[0].scale: a temperature in °C can't be scaled, so use set or add"
  expect refusal(`"stuck_on"`, `"stuck_off": ["patch"], "stuck_on"`)
    == "faults[2]: has 'patch' stuck both on and off"
}

test "a fault's name can't be mistaken for another case" {
  expect refusal(`"short"`, `"peeled"`) == "faults[1].name: a fault is already named 'peeled'"
  expect refusal(`"short"`, each(`"nominal"`, `"a+b"`))
    == "faults[1].name: a fault's name can't be 'nominal' or have a '+'"
}

test "an exclusive group needs two or more known faults" {
  expect refusal(`["open", "welded"]`, `["open", "weld"]`)
    == "exclusive[0]: no fault is named 'weld'"
  expect refusal(`["open", "welded"]`, `["open", "open"]`) == "exclusive[0]: lists 'open' twice"
  expect refusal(`["open", "welded"]`, `["open"]`) == "exclusive[0]: needs at least two faults"
}

test "faults that contradict each other have to be declared exclusive" {
  expect refusal(`["open", "welded"]`, "")
    == "exclusive: needs a group with 'welded' and 'open', since they disagree about 'patch'"
}

test "an impossible number or an unknown name is refused in any entry" (seed: u32) {
  var rng = random.new(seed)
  drawn = random_model(edit rng)
  at = rng.below(drawn.entries.size)
  entry = drawn.entries[at]
  place = "{entry.list}[{drawn.entries[..at].count(earlier => earlier.list == entry.list)}]"
  for field in entry.numbers.keys() + entry.texts.keys() {
    var spoiled = copy drawn
    if entry.numbers.has(field) {
      spoiled.entries[at].numbers[field] = if field.ends_with("_c") { -273.16 } else { -1e-9 }
    } else {
      spoiled.entries[at].texts[field] = "nowhere"
    }

    expect message_for(spoiled.source()).starts_with("{place}.{field}: ")
  }
}

test "a field that's given twice is refused, and neither value is chosen" {
  field = each(`"power_w": 10`, `"box.power_w": 2`)
  expect refusal(field, "{field}, {field}5").ends_with(": appears twice")
}

test "a part's number can be left out, but can't be null" {
  field = each("power_w", "sunlit_area_m2", "absorptivity")
  expect refusal(`"power_w": 10`, "\"{field}\": null") == "parts[1].{field}: is null"
}

test "any other mistake is reported ahead of a slip" {
  slipped = sample.replace("paint.radiation_m2", "paint.conductance_w_k")
  expect message_for(slipped).starts_with("faults[0].scale: 'paint' gives no conductance_w_k")

  (before, after) = each(
    (`"unit": "box"`, `"unit": "space"`),
    (": 30", ": 36"),
    (`"box.power_w": 2`, `"box.absorptivity": 2`),
    (`["open", "welded"]`, `["open"]`),
    (`["open", "welded"]`, ""),
  )
  expect message_for(slipped.replace(before, after)) == refusal(before, after)
}

test "leaving out zeros changes nothing, or else the first slip is refused" (seed: u32) {
  var rng = random.new(seed)
  drawn = random_model(edit rng)
  for _ in 0..10 {
    var full = copy drawn
    rng.shuffle(edit full.faults)
    group = full.faults.map(fault => fault.name).filter(_ => rng.chance(0.7))
    if group.size >= 2 { full.exclusive.push(group) }

    sparse = full.without_zeros(edit rng)
    slips = List.filled_by(sparse.faults.size, at => sparse.slips_in(at))
    if slips.first_where(messages => not messages.is_empty()) is some(first) {
      expect first.has(message_for(sparse.source()))
    } else {
      expect parse(sparse.source()) == parse(full.source())
    }
  }
}
