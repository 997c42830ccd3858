import random
import ./testing/drawn_model { random_model, without_zeros }
import ./testing/samples { bare_battery }
import ./testing/slow_model
import ./testing/test_model { TestFault, TestModel }

const sample_source = `
  {
    "unit": "box",
    "parts": [
      {"name": "lid", "sunlit_area_m2": 2, "absorptivity": 0.5},
      {"name": "box", "power_w": 10}
    ],
    "boundaries": [{"name": "space", "temperature_c": -270}],
    "links": [
      {"from": "box", "to": "lid", "conductance_w_k": 3},
      {"name": "paint", "from": "lid", "to": "space", "radiation_m2": 4}
    ],
    "heaters": [{"name": "patch", "part": "box", "power_w": 20, "setpoint_c": 5}],
    "observed": [{"part": "box", "min_c": 30, "max_c": 35}, {"part": "lid", "min_c": -1}],
    "faults": [
      {"name": "peeled", "description": "The paint has peeled", "scale": {"paint.radiation_m2": 0.25}},
      {"name": "short", "set": {"patch.power_w": 40}, "add": {"box.power_w": 2}},
      {"name": "welded", "stuck_on": ["patch"]},
      {"name": "open", "stuck_off": ["patch"]}
    ],
    "exclusive": [["open", "welded"]]
  }
  `

const sample = TestModel(sample_source)

// It sets the heater's power to 40 W, and adds 2 W to the box's 10 W.
const short = sample.faults[1]

test "reads the network and the observations" {
  model = parse(sample_source)
  expect model.network == Network {
    solar_flux_w_m2: 1361.0,
    parts: [
      Part { name: "lid", sunlit_area_m2: 2.0, absorptivity: 0.5 },
      Part { name: "box", power_w: 10.0 },
    ],
    boundaries: [Boundary { name: "space", temperature_c: -270.0 }],
    links: [
      Link { from: 1, to: 0, conductance_w_k: 3.0 },
      Link { from: 0, to: 2, radiation_m2: 4.0 },
    ],
    heaters: [Heater { name: "patch", part: 1, power_w: 20.0, setpoint_c: 5.0 }],
  }

  expect model.unit == 1
  expect model.observed == [
    Observation { part: 1, min_c: 30.0, max_c: 35.0 },
    Observation { part: 0, min_c: -1.0, max_c: F64.infinity() },
  ]
}

fn message_for_source(source: Str) -> Text {
  _ = parse(source) catch e { return e.message }
  "accepted"
}

fn message_for(model: TestModel) -> Text { message_for_source(model.source()) }

// The message for the sample with one piece of its text replaced. It's for a mistake in how a file
// is written, such as a wrong name or a missing field. Change a number through `sample` instead.
fn refusal(before: Str, after: Str, source: Str = sample_source) -> Text {
  expect source.count(before) == 1
  message_for_source(source.replace(before, after))
}

test "broken JSON, a misspelled field or a number that's too large is refused" {
  expect refusal(`"power_w": 10`, `"power": 10`)
    == "parts[1].power: line 5: power isn't allowed here. Did you mean power_w?"
  expect refusal(`"power_w": 10`, `"power_w": 1e999`) == "parts[1].power_w: is out of range"
  expect refusal(`"unit": "box",`, `"unit": "box"`)
    == "the model: must be JSON, but has a syntax error at line 3, column 3"
}

test "a number outside its range is refused" {
  (model, message) = each(
    (sample.with_number("box.power_w", -1.0), "parts[1].power_w: must be 0 or more"),
    (sample.with_number("lid.absorptivity", 1.5), "parts[0].absorptivity: must be from 0 to 1"),
    (
      sample.with_number("space.temperature_c", -274.0),
      "boundaries[0].temperature_c: must be -273.15 or more",
    ),
    (sample.with_number("paint.radiation_m2", -4.0), "links[1].radiation_m2: must be 0 or more"),
    (sample.with_number("patch.power_w", -20.0), "heaters[0].power_w: must be 0 or more"),
    (sample.with_range("box", min_c: 36.0, max_c: 35.0), "observed[0]: min_c is above max_c"),
  )
  expect message_for(model) == message
}

test "a range that's backward as it's written is refused, even if widening would mend it" {
  expect message_for(sample.with_range("box", min_c: 14.8500004, max_c: 14.8500002))
    == "observed[0]: min_c is above max_c"
}

test "a name that's unknown, of the wrong kind, repeated or unprintable is refused" {
  expect refusal(`"unit": "box"`, `"unit": "space"`) == "unit: no part is named 'space'"
  expect refusal(`"to": "lid"`, `"to": "top"`) == "links[0].to: no part or boundary is named 'top'"
  expect refusal(`"part": "lid"`, `"part": "top"`) == "observed[1].part: no part is named 'top'"
  expect refusal(`"name": "patch"`, `"name": "paint"`)
    == "heaters[0].name: a link is already named 'paint'"
  unprintable = each(`""`, `" a"`, `"a\nb"`)
  expect refusal(`"name": "patch"`, `"name": ` + unprintable)
    .starts_with("heaters[0].name: a name can't")
}

test "an entry that says nothing is refused" {
  expect refusal(`"to": "lid"`, `"to": "box"`) == "links[0]: joins 'box' to itself"
  expect refusal(`, "radiation_m2": 4`, "")
    == "links[1]: needs conductance_w_k, radiation_m2 or both"
  expect refusal(`, "min_c": -1`, "") == "observed[1]: needs min_c, max_c or both"
  expect refusal(`{"part": "box", "min_c": 30, "max_c": 35}, {"part": "lid", "min_c": -1}`, "")
    == "observed: needs at least one range"
}

test "reads the faults and which of them exclude each other" {
  model = parse(sample_source)
  expect model.faults.map(fault => fault.name) == ["peeled", "short", "welded", "open"]
  expect model.faults[0].description == "The paint has peeled"
  expect model.exclusions.groups == [[3, 2]]

  sized = model.faults.map(fault => fault.at_size(0))
  expect faults.apply(model.network, sized[3..]).heaters[0].control == :stuck_off

  var expected = copy model.network
  expected.links[1].radiation_m2 = 1.0
  expected.parts[1].power_w = 12.0
  expected.heaters[0] = Heater { ..expected.heaters[0], power_w: 40.0, control: :stuck_on }
  expect faults.apply(model.network, sized[..3]) == expected
}

test "a fault that names no quantity is refused" {
  expect refusal("box.power_w", "box") == "faults[1].add: 'box' must be a name, a dot and a field"
  expect refusal("box.power_w", "bin.power_w") == "faults[1].add: nothing is named 'bin'"
  expect refusal("box.power_w", "box.mass")
    == "faults[1].add: a part has no 'mass'. It has power_w, sunlit_area_m2, absorptivity"
  expect refusal(`"stuck_on": ["patch"]`, `"stuck_on": ["box"]`)
    == "faults[2].stuck_on: no heater is named 'box'"
}

test "a fault that's empty or impossible is refused" {
  expect refusal(`, "stuck_on": ["patch"]`, "") == "faults[2]: changes nothing"
  expect message_for(sample.with_faults([short.adding("box.power_w", -11.0)]))
    == "faults[1]: box.power_w would be -1, but must be 0 or more"
  expect refusal("paint.radiation_m2", "patch.setpoint_c")
    == "faults[0].scale: a temperature in °C can't be scaled, so use set or add"
  expect refusal(`"stuck_on"`, `"stuck_off": ["patch"], "stuck_on"`)
    == "faults[2]: has 'patch' stuck both on and off"
}

test "a fault's name can't be mistaken for another case" {
  expect refusal(`"short"`, `"peeled"`) == "faults[1].name: a fault is already named 'peeled'"
  expect refusal(`"short"`, each(`"nominal"`, `"a+b"`))
    == "faults[1].name: a fault's name can't be 'nominal' or have a '+'"
}

test "an exclusive group needs two or more known faults" {
  expect refusal(`["open", "welded"]`, `["open", "weld"]`)
    == "exclusive[0]: no fault is named 'weld'"
  expect refusal(`["open", "welded"]`, `["open", "open"]`) == "exclusive[0]: lists 'open' twice"
  expect refusal(`["open", "welded"]`, `["open"]`) == "exclusive[0]: needs at least two faults"
}

test "faults that contradict each other have to be declared exclusive" {
  expect refusal(`["open", "welded"]`, "")
    == "exclusive: needs a group with 'welded' and 'open', since they disagree about 'patch'"
}

test "an impossible number or an unknown name is refused in any entry" (seed: u32) {
  var rng = random.new(seed)
  drawn = random_model(edit rng)
  at = rng.below(drawn.entries.size)
  entry = drawn.entries[at]
  place = "{entry.list}[{drawn.entries[..at].count(earlier => earlier.list == entry.list)}]"
  for field in entry.numbers.keys() + entry.texts.keys() {
    var spoiled = copy drawn
    if entry.numbers.has(field) {
      spoiled.entries[at].numbers[field] = if field.ends_with("_c") { -273.16 } else { -1e-9 }
    } else {
      spoiled.entries[at].texts[field] = "nowhere"
    }

    expect message_for(spoiled).starts_with("{place}.{field}: ")
  }
}

test "a field that's given twice is refused, and neither value is chosen" {
  field = each(`"power_w": 10`, `"box.power_w": 2`)
  expect refusal(field, "{field}, {field}5").ends_with(": appears twice")
}

test "an optional list may be empty" {
  list = each("heaters", "faults", "exclusive")
  source = bare_battery.source()
  expect parse(source.replace(`"unit":`, "\"{list}\": [], \"unit\":")) == parse(source)
}

test "a part's number can be left out, but can't be null" {
  field = each("power_w", "sunlit_area_m2", "absorptivity")
  expect refusal(`"power_w": 10`, "\"{field}\": null") == "parts[1].{field}: is null"
}

test "any other mistake is reported ahead of a slip" {
  slipped = sample_source.replace("paint.radiation_m2", "paint.conductance_w_k")
  expect message_for_source(slipped)
    .starts_with("faults[0].scale: 'paint' gives no conductance_w_k")

  (before, after) = each(
    (`"unit": "box"`, `"unit": "space"`),
    (`"min_c": 30`, `"min_c": 36`),
    (`"box.power_w": 2`, `"box.absorptivity": 2`),
    (`["open", "welded"]`, `["open"]`),
    (`["open", "welded"]`, ""),
  )
  expect refusal(before, after, source: slipped) == refusal(before, after)
}

test "leaving out zeros changes nothing, or else the first slip is refused" (seed: u32) {
  var rng = random.new(seed)
  drawn = random_model(edit rng)
  for _ in 0..10 {
    var full = copy drawn
    rng.shuffle(edit full.faults)
    group = full.faults.map(fault => fault.name).filter(_ => rng.chance(0.7))
    if group.size >= 2 { full.exclusive.push(group) }

    sparse = without_zeros(edit rng, full)
    slips = List.filled_by(sparse.faults.size, at => slow_model.slips_in(sparse, at))
    if slips.first_where(messages => not messages.is_empty()) is some(first) {
      expect first.has(message_for(sparse))
    } else {
      expect parse(sparse.source()) == parse(full.source())
    }
  }
}

// The sample, with a sweep of the power that `short` adds to the box.
fn swept(from: F64, to: F64, step: F64) -> TestModel {
  sample.with_faults([short.sweeping(:add, "box.power_w", from, to, step)])
}

fn sizes_of(from: F64, to: F64, step: F64) -> List<F64> {
  model = parse(swept(from, to, step).source())
  model.faults[1].swept_sizes() else panic("it has a sweep")
}

test "a sweep's sizes are its steps, worked in decimals, and its end" {
  expect sizes_of(from: 5.0, to: 12.0, step: 2.0) == [5.0, 7.0, 9.0, 11.0, 12.0]
  expect sizes_of(from: 0.0, to: 0.9, step: 0.3) == [0.0, 0.3, 0.6, 0.9]
  expect sizes_of(from: -0.3, to: 0.15, step: 0.1) == [-0.3, -0.2, -0.1, 0.0, 0.1, 0.15]
  expect sizes_of(from: 1.0, to: 2.0, step: 1e308) == [1.0, 2.0]
  expect sizes_of(from: 5e-324, to: 1.7e308, step: 1e308) == [5e-324, 1e308, 1.7e308]
}

test "sizes that a float can't tell apart are one size" {
  expect sizes_of(from: 100.0, to: 101.0, step: 0.4999999999999999) == [100.0, 100.5, 101.0]
  expect sizes_of(from: 1e16, to: 1e16 + 2.0, step: 0.5) == [1e16, 1e16 + 2.0]
}

test "a sweep may have 101 sizes, and no more" {
  expect sizes_of(from: 0.0, to: 1.0, step: 0.01).size == 101
  expect sizes_of(from: 0.0, to: 99.5, step: 1.0).size == 101
  (from, to, step) = each((0.0, 100.5, 1.0), (0.0, 101.0, 1.0), (1.0, 2.0, 5e-324))
  expect message_for(swept(from, to, step))
    == "faults[1].add.box.power_w: has more than 101 sizes, so try a larger step"
}

test "a sweep needs just its three numbers, and has to rise" {
  (amount, problem) = each(
    (`{"to": 2, "step": 1}`, ".from: is needed"),
    (`{"from": 1, "step": 1}`, ".to: is needed"),
    (`{"from": 1, "to": 2}`, ".step: is needed"),
    (`{"from": 1, "to": 2, "step": null}`, ".step: is null"),
    (`{"from": 1, "to": "Infinity", "step": 1}`, ".to: must be a finite number"),
    (`{"from": 1, "to": 2, "step": 1, "by": 1}`, ".by: line 16: "),
    (`{"from": 2, "to": 2, "step": 1}`, ": 'from' must be below 'to'"),
    (`{"from": 2, "to": 1, "step": -1}`, ": 'from' must be below 'to'"),
    (`{"from": 1, "to": 2, "step": 0}`, ": 'step' must be above 0"),
    (`{"from": 1, "to": 2, "step": -1}`, ": 'step' must be above 0"),
  )
  expect refusal(`"box.power_w": 2`, `"box.power_w": ` + amount)
    .starts_with("faults[1].add.box.power_w{problem}")
}

test "a fault may have only one sweep" {
  once = short.sweeping(:add, "box.power_w", from: 1.0, to: 2.0, step: 1.0)
  twice = each(
    once.sweeping(:set, "patch.power_w", from: 1.0, to: 2.0, step: 1.0),
    once.sweeping(:add, "lid.power_w", from: 1.0, to: 2.0, step: 1.0),
  )
  expect message_for(sample.with_faults([twice]))
    == "faults[1]: has 2 sweeps, but may have only one"
}

test "a fault has to be possible at each of its sizes" {
  expect message_for(swept(from: -10.0, to: 0.0, step: 1.0)) == "accepted"
  expect message_for(swept(from: -11.0, to: 0.0, step: 1.0))
    == "faults[1]: box.power_w would be -1, but must be 0 or more"

  darker = short.sweeping(:add, "lid.absorptivity", from: 0.0, to: 0.55, step: 0.1)
  expect message_for(sample.with_faults([darker]))
    == "faults[1]: lid.absorptivity would be 1.05, but must be from 0 to 1"
}

test "a fault at one of its sizes is the fault with that size written in" {
  // It also sets the value that its sweep adds to, and that amount mustn't move.
  plain = TestFault("short").setting("box.power_w", 40.0).adding("box.power_w", 2.0)
  with_sweep = plain.sweeping(:add, "box.power_w", from: 1.0, to: 3.0, step: 1.0)
  sized = parse(sample.with_faults([with_sweep]).source()).faults[1].at_size(1)
  expect sized == parse(sample.with_faults([plain]).source()).faults[1].at_size(0)
  expect sized.changes.map(change => change.amount) == [40.0, 2.0]
}

test "a swept set disagrees with any other fault's set of that value, even the same sweep" {
  with_sweep = short.sweeping(:set, "patch.power_w", from: 30.0, to: 40.0, step: 5.0)
  (ours, theirs) = each((with_sweep, with_sweep), (with_sweep, short), (short, with_sweep))
  model = sample.with_faults([ours, TestFault { name: "welded", set: theirs.set }])
  expect message_for(model)
    == "exclusive: needs a group with 'short' and 'welded', since they disagree about 'patch.power_w'"
  expect message_for(model.with_exclusive(["short", "welded"])) == "accepted"
}

test "faults that set a value alike still agree if one sweeps what it adds to it" {
  ours = TestFault("short")
    .setting("patch.power_w", 40.0)
    .sweeping(:add, "patch.power_w", from: 1.0, to: 3.0, step: 1.0)
  theirs = TestFault("welded").setting("patch.power_w", 40.0)
  expect message_for(sample.with_faults([ours, theirs])) == "accepted"
}

test "for slips, a sweep is above 0 if its end is" {
  (to, start) = each((0.5, "accepted"), (0.0, "faults[0].scale: 'lid' gives no power_w"))
  scaler = TestFault("peeled").sweeping(:scale, "lid.power_w", from: 1.0, to: 2.0, step: 1.0)
  supplier = TestFault("short")
    .sweeping(:set, "lid.power_w", from: -1.0, to: to, step: 1.0)
    .adding("lid.power_w", 2.0)
  expect message_for(sample.with_faults([scaler, supplier])).starts_with(start)
}
