// A model file as a value. A test writes a model in JSON, as a user would, or takes one from
// samples.tests. Then it names what it changes, as in `box.with_number("box.power_w", 9.0)`.
import json { Json }

pub data TestModel {
  unit: Text,
  solar_flux_w_m2: F64? = none,
  entries: List<Entry>,
  observed: List<TestRange>,
  faults: List<TestFault> = [],
  exclusive: List<List<Text>> = [],
}

// A part, boundary, link or heater.
pub data Entry {
  list: Text,       // The field of the model that it goes in.
  name: Text = "",  // It's empty for a link with no name.
  texts: Map<Text, Text> = Map(),
  numbers: Map<Text, F64> = Map(),
  nulls: List<Text> = [],
}

pub data TestRange { part: Text, min_c: F64? = none, max_c: F64? = none }

TestRange is Json

// The keys of the maps are quantities, such as "battery.power_w".
pub data TestFault {
  name: Text,
  description: Text? = none,
  set: Map<Text, TestAmount> = Map(),
  scale: Map<Text, TestAmount> = Map(),
  add: Map<Text, TestAmount> = Map(),
  stuck_on: List<Text> = [],
  stuck_off: List<Text> = [],
}

TestFault is Json

pub type TestOperation = set | scale | add
pub type TestAmount = number(F64) | sweep(Sweep)
pub data Sweep { from: F64, to: F64, step: F64 }

TestAmount is Json { tag = :untagged }

pub fn TestFault.new(name: Str, description: Str? = none) -> TestFault {
  TestFault { name, description }
}

pub fn TestFault.setting(take self, quantity: Str, value: F64) -> TestFault {
  @set[quantity] = :number(value)
  self
}

pub fn TestFault.scaling(take self, quantity: Str, factor: F64) -> TestFault {
  @scale[quantity] = :number(factor)
  self
}

pub fn TestFault.adding(take self, quantity: Str, amount: F64) -> TestFault {
  @add[quantity] = :number(amount)
  self
}

pub fn TestFault.sweeping(
  take self,
  operation: TestOperation,
  quantity: Str,
  from: F64,
  to: F64,
  step: F64,
) -> TestFault {
  @amounts(operation)[quantity] = :sweep(Sweep { from, to, step })
  self
}

pub fn TestFault.amounts(self, operation: TestOperation) -> edit Map<Text, TestAmount> {
  match operation {
    :set => @set
    :scale => @scale
    :add => @add
  }
}

pub fn TestModel.with_number(take self, quantity: Str, value: F64) -> TestModel {
  (at, field) = @locate(quantity)
  @entries[at].numbers[field] = value
  self
}

// Writes null for a number that the model leaves out.
pub fn TestModel.with_null(take self, quantity: Str) -> TestModel {
  (at, field) = @locate(quantity)
  @entries[at].nulls.push(field)
  self
}

// The position of the entry that a quantity names, and its field.
fn TestModel.locate(self, quantity: Str) -> (Size, Text) {
  (name, some(field)) = quantity.cut_last('.') else panic("'{quantity}' has no dot")
  at = @entries.find_where(entry => entry.name == name) else panic("nothing is named '{name}'")
  (at, field)
}

pub fn TestModel.with_part(take self, name: Str) -> TestModel {
  @entries.push(Entry { list: "parts", name })
  self
}

pub fn TestModel.with_link(take self, from: Str, to: Str, conductance_w_k: F64) -> TestModel {
  @entries.push(Entry {
    list: "links",
    texts: Map.of_pairs([("from", from), ("to", to)]),
    numbers: Map.of_pairs([("conductance_w_k", conductance_w_k)]),
  })

  self
}

pub fn TestModel.with_heater(
  take self,
  name: Str,
  part: Str,
  power_w: F64,
  setpoint_c: F64,
) -> TestModel {
  @entries.push(Entry {
    list: "heaters",
    name,
    texts: Map.of_pairs([("part", part)]),
    numbers: Map.of_pairs([("power_w", power_w), ("setpoint_c", setpoint_c)]),
  })

  self
}

// The range takes the place of the part's own, if it has one.
pub fn TestModel.with_range(
  take self,
  part: Str,
  min_c: F64? = none,
  max_c: F64? = none,
) -> TestModel {
  range = TestRange { part, min_c, max_c }
  match @observed.find_where(each => each.part == part) {
    some(at) => @observed[at] = range
    none => @observed.push(range)
  }

  self
}

// Each fault takes the place of the one with its name, if there is one.
pub fn TestModel.with_faults(take self, faults: [TestFault]) -> TestModel {
  for fault in faults {
    match @faults.find_where(each => each.name == fault.name) {
      some(at) => @faults[at] = fault
      none => @faults.push(fault)
    }
  }

  self
}

pub fn TestModel.with_exclusive(take self, take group: List<Text>) -> TestModel {
  @exclusive.push(group)
  self
}

pub fn TestModel.new(source: [u8]) -> TestModel {
  read_model(json.parse(source).root()) catch e { panic("a test's model can't be read: {e}") }
}

fn read_model(file: json.Node) -> TestModel {
  var model = TestModel { unit: "", entries: [], observed: [] }
  for json.Member { name: field, value } in file.entries() {
    match field {
      "unit" => model.unit = value.text()
      "solar_flux_w_m2" => model.solar_flux_w_m2 = value.float()
      "observed" => model.observed = value.decode_strict<List<TestRange>>()
      "faults" => model.faults = value.decode_strict<List<TestFault>>()
      "exclusive" => model.exclusive = value.decode_strict<List<List<Text>>>()
      else => for item in value.items() { model.entries.push(read_entry(field, item)) }
    }
  }

  model
}

fn read_entry(list: Str, item: json.Node) -> Entry {
  var entry = Entry { list }
  for json.Member { name: field, value } in item.entries() {
    match value.as_text() {
      some(name) if field == "name" => entry.name = name
      some(text) => entry.texts[field] = text
      none => entry.numbers[field] = value.float()
    }
  }

  entry
}

// A list that's empty is left out.
pub fn TestModel.source(self) -> Text {
  var file = json.object().put("unit", @unit).put("observed", @observed)
  if @solar_flux_w_m2 is some(flux) { file = file.put("solar_flux_w_m2", flux) }
  if not @faults.is_empty() { file = file.put("faults", @faults) }
  if not @exclusive.is_empty() { file = file.put("exclusive", @exclusive) }
  for list, entries in @entries.group_by(entry => entry.list) {
    file = file.put(list, entries.map(entry => entry.fields()))
  }

  file.finish()
}

fn Entry.fields(self) -> Map<Text, json.RawJson> {
  var fields = Map<Text, json.RawJson>()
  if not @name.is_empty() { fields["name"] = json.encode_raw(@name) }
  for field, text in @texts { fields[field] = json.encode_raw(text) }
  for field, number in @numbers { fields[field] = json.encode_raw(number) }
  for field in @nulls { fields[field] = json.encode_raw(json.Tree.null) }
  fields
}
