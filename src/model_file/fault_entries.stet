// Reads the faults, and the groups of them that exclude each other.
part of model_file

// The keys of the maps are quantities, such as "battery.power_w".
data FaultEntry {
  name: Text,
  description: Text = "",
  set: Map<Text, F64> = Map(),
  scale: Map<Text, F64> = Map(),
  add: Map<Text, F64> = Map(),
  stuck_on: List<Text> = [],
  stuck_off: List<Text> = [],
}

fn read_faults(entries: [FaultEntry], names: Names, network: Network) -> List<Fault> fails Mistake {
  claim if succeeds { are_distinct(result) }

  // No fault in the file is left out.
  claim if succeeds {
    result.map(fault => fault.name) == entries.map(entry => entry.name)
  }

  var suspects = List<Fault>()
  for i, entry in entries {
    place = "faults[{i}]"
    check_fault_name(entry.name, suspects, "{place}.name")
    fault = entry.to_fault(names, place)
    if fault.changes.is_empty() and fault.stuck.is_empty() {
      fail mistake(place, "changes nothing")
    }

    if faults.contradiction(fault, fault) is some(heater) {
      fail mistake(place, "has '{heater}' stuck both on and off")
    }

    _ = faults.apply(network, [fault]) catch e { fail mistake(place, e.message()) }
    suspects.push(fault)
  }

  suspects
}

// A case is named "nominal", or by its faults with a '+' between them.
fn check_fault_name(name: Str, earlier: [Fault], place: Str) fails Mistake {
  check_name(name, place)
  if name == "nominal" or name.has('+') {
    fail mistake(place, "a fault's name can't be 'nominal' or have a '+'")
  }

  if earlier.any(fault => fault.name == name) {
    fail mistake(place, "a fault is already named '{name}'")
  }
}

fn FaultEntry.to_fault(self, names: Names, place: Str) -> Fault fails Mistake {
  Fault {
    name: @name,
    description: @description,
    changes: read_changes(@set, :set, names, place)
      + read_changes(@scale, :scale, names, place)
      + read_changes(@add, :add, names, place),
    stuck: read_stuck(@stuck_on, :stuck_on, names, place)
      + read_stuck(@stuck_off, :stuck_off, names, place),
  }
}

fn read_changes(
  amounts: Map<Text, F64>,
  operation: Operation,
  names: Names,
  fault_place: Str,
) -> List<Change> fails Mistake {
  place = "{fault_place}.{operation.name}"
  amounts.map((name, amount) => {
    quantity = names.quantity(name, place)
    if operation is :scale and quantity.property.range is :temperature {
      fail mistake(place, "a temperature in °C can't be scaled, so use set or add")
    }

    Change { quantity, operation, amount }
  })
}

fn read_stuck(
  heaters: [Text],
  control: Control,
  names: Names,
  fault_place: Str,
) -> List<StuckHeater> fails Mistake {
  place = "{fault_place}.{control.name}"
  heaters.map(name => StuckHeater { name, index: names.index_of(:heater, name, place), control })
}

fn Names.quantity(self, name: Str, place: Str) -> Quantity fails Mistake {
  (owner, some(field)) =
    name.cut_last('.') else fail mistake(place, "'{name}' must be a name, a dot and a field")
  (kind, index) = @found.get(owner) else fail mistake(place, "nothing is named '{owner}'")
  choices = Property.all.filter(property => property.kind == kind)
  property = choices.first_where(choice => choice.field == field) else {
    fields = choices.map(choice => choice.field).join(", ")
    fail mistake(place, "a {kind.name} has no '{field}'. It has {fields}")
  }

  Quantity { owner, index, property }
}

// Faults that contradict each other aren't quietly left out, since the engineers may have meant
// them to combine, and would think that their pair had been tried.
fn read_exclusive(entries: [List<Text>], suspects: [Fault]) -> List<Group> fails Mistake {
  claim if succeeds { are_pairs_compatible(suspects, result) }

  // The groups are the file's, with the faults that it names.
  claim if succeeds {
    result.size == entries.size
      and every i, group in result { are_named(group, entries[i], suspects) }
  }

  groups = List.filled_by(entries.size, i => read_group(entries[i], suspects, "exclusive[{i}]"))
  for case in cases.list(suspects.size, groups) {
    :pair(first, second) = case else continue
    if faults.contradiction(suspects[first], suspects[second]) is some(subject) {
      both = "'{suspects[first].name}' and '{suspects[second].name}'"
      fail mistake("exclusive", "needs a group with {both}, since they disagree about '{subject}'")
    }
  }

  groups
}

fn read_group(members: [Text], suspects: [Fault], place: Str) -> Group fails Mistake {
  claim if succeeds { are_named(result, members, suspects) }

  var group = List<Size>()
  for name in members {
    fault = suspects.find_where(each => each.name == name)
      else fail mistake(place, "no fault is named '{name}'")
    if group.has(fault) { fail mistake(place, "lists '{name}' twice") }
    group.push(fault)
  }

  if group.size < 2 { fail mistake(place, "needs at least two faults") }
  group
}
