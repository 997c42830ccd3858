// A model file as a value, which a test can change and then write out as JSON.
import json { Json }

pub data Sweep { from: F64, to: F64, step: F64 }
pub type TestAmount = number(F64) | sweep(Sweep)

TestAmount is Json { tag = :untagged }

pub type TestOperation = set | scale | add

// The keys of the maps are quantities, such as "battery.power_w".
pub data TestFault {
  name: Text,
  set: Map<Text, TestAmount> = Map(),
  scale: Map<Text, TestAmount> = Map(),
  add: Map<Text, TestAmount> = Map(),
  stuck_on: List<Text> = [],
  stuck_off: List<Text> = [],
}

pub fn TestFault.amounts(self, operation: TestOperation) -> edit Map<Text, TestAmount> {
  match operation {
    :set => @set
    :scale => @scale
    :add => @add
  }
}

pub data TestRange { part: Text, min_c: F64, max_c: F64 }

TestFault is Json

TestRange is Json

// A part, boundary, link or heater. `list` is the field of the model that it goes in.
pub data Entry { list: Text, name: Text, texts: Map<Text, Text> = Map(), numbers: Map<Text, F64> }

pub data TestModel {
  unit: Text,
  entries: List<Entry>,
  observed: List<TestRange>,
  faults: List<TestFault> = [],
  exclusive: List<List<Text>> = [],
}

pub fn TestModel.source(self) -> Text {
  var members: List<Text> = [
    member("unit", json.encode(@unit)),
    member("observed", json.encode(@observed)),
    member("faults", json.encode(@faults)),
    member("exclusive", json.encode(@exclusive)),
  ]

  for list in ["parts", "boundaries", "links", "heaters"] {
    objects = @entries.filter(entry => entry.list == list).map(entry => entry.source())
    members.push(member(list, "[{objects.join(",")}]"))
  }

  object(members)
}

fn Entry.source(self) -> Text {
  texts = @texts.map((field, text) => member(field, json.encode(text)))
  numbers = @numbers.map((field, number) => member(field, json.encode(number)))
  object(texts + numbers + [member("name", json.encode(@name))])
}

fn member(name: Str, value: Str) -> Text { "{json.quote(name)}:{value}" }

fn object(members: [Text]) -> Text { "\{{members.join(",")}}" }
