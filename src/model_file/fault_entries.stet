// Reads the faults, and the groups of them that exclude each other.
part of model_file

const max_sizes = 101

// The keys of the maps are quantities, such as "battery.power_w".
data FaultEntry {
  name: Text,
  description: Text = "",
  set: Map<Text, AmountEntry> = Map(),
  scale: Map<Text, AmountEntry> = Map(),
  add: Map<Text, AmountEntry> = Map(),
  stuck_on: List<Text> = [],
  stuck_off: List<Text> = [],
}

type AmountEntry = number(F64) | sweep(SweepEntry)

AmountEntry is Json { tag = :untagged }

data SweepEntry { from: F64, to: F64, step: F64 }

// One member of a fault's `set`, `scale` or `add`.
data ChangeEntry { operation: Operation, quantity: Str, amount: AmountEntry }

fn read_faults(entries: [FaultEntry], names: Names, network: Network) -> List<Fault> fails Mistake {
  claim if succeeds { are_distinct(result) }

  // No fault in the file is left out.
  claim if succeeds {
    result.map(fault => fault.name) == entries.map(entry => entry.name)
  }

  var all_faults = List<Fault>()
  for i, entry in entries {
    place = "faults[{i}]"
    check_fault_name(entry.name, all_faults, "{place}.name")
    fault = entry.to_fault(names, place)
    if fault.changes.is_empty() and fault.stuck.is_empty() {
      fail mistake(place, "changes nothing")
    }

    check_alone(fault, network, place)
    all_faults.push(fault)
  }

  all_faults
}

fn check_alone(fault: Fault, network: Network, place: Str) fails Mistake {
  if faults.stuck_both_ways(fault, fault) is some(heater) {
    fail mistake(place, "has '{heater}' stuck both on and off")
  }

  for position in 0..fault.size_count() {
    sized = fault.at_size(position)
    _ = faults.apply(network, [sized]) catch e { fail mistake(place, e.message()) }
  }
}

// A case is named "nominal", or by its faults with a '+' between them.
fn check_fault_name(name: Str, earlier: [Fault], place: Str) fails Mistake {
  check_name(name, place)
  if name == "nominal" or name.has('+') {
    fail mistake(place, "a fault's name can't be 'nominal' or have a '+'")
  }

  if earlier.any(fault => fault.name == name) {
    fail mistake(place, "a fault is already named '{name}'")
  }
}

fn FaultEntry.to_fault(self, names: Names, place: Str) -> Fault fails Mistake {
  changes = change_entries(@set, :set) + change_entries(@scale, :scale) + change_entries(@add, :add)
  Fault {
    name: @name,
    description: @description,
    changes: read_changes(changes, names, place),
    stuck: read_stuck(@stuck_on, :stuck_on, names, place)
      + read_stuck(@stuck_off, :stuck_off, names, place),
  }
}

fn change_entries(amounts: Map<Text, AmountEntry>, operation: Operation) -> List<ChangeEntry> {
  var entries = List<ChangeEntry>()
  for quantity, amount in amounts { entries.push(ChangeEntry { operation, quantity, amount }) }
  entries
}

fn read_changes(entries: [ChangeEntry], names: Names, place: Str) -> List<Change> fails Mistake {
  // A sweep is read first, so that its mistakes are reported ahead of the other changes'.
  swept =
    entries.filter(entry => entry.amount is :sweep(_)).map(entry => entry.to_change(names, place))
  if swept.size > 1 {
    fail mistake(place, "has {swept.size} sweeps, but may have only one")
  }

  entries.map(entry => {
    change = if entry.amount is :sweep(_) { swept[0] } else { entry.to_change(names, place) }
    if change.operation is :scale and change.quantity.property.range is :temperature {
      fail mistake("{place}.scale", "a temperature in °C can't be scaled, so use set or add")
    }

    change
  })
}

fn ChangeEntry.to_change(self, names: Names, fault_place: Str) -> Change fails Mistake {
  place = "{fault_place}.{@operation.name}"
  quantity = names.quantity(@quantity, place)
  amount: Amount = match @amount {
    :number(number) => :fixed(number)
    :sweep(sweep) => :swept(sweep.sizes("{place}.{@quantity}"))
  }

  Change { quantity, operation: @operation, amount }
}

fn SweepEntry.sizes(self, place: Str) -> List<F64> fails Mistake {
  if @from >= @to { fail mistake(place, "'from' must be below 'to'") }
  if @step <= 0.0 { fail mistake(place, "'step' must be above 0") }
  var sizes = on_paper.steps_below(@from, @to, @step, max_sizes) + [@to]
  if sizes.size > max_sizes {
    fail mistake(place, "has more than {max_sizes} sizes, so try a larger step")
  }

  sizes.dedup()  // Sizes that differ on paper may round to one float.
  sizes
}

fn read_stuck(
  heaters: [Text],
  control: Control,
  names: Names,
  fault_place: Str,
) -> List<StuckHeater> fails Mistake {
  place = "{fault_place}.{control.name}"
  heaters.map(name => StuckHeater { name, index: names.index_of(:heater, name, place), control })
}

fn Names.quantity(self, name: Str, place: Str) -> Quantity fails Mistake {
  (owner, some(field)) =
    name.cut_last('.') else fail mistake(place, "'{name}' must be a name, a dot and a field")
  (kind, index) = @found.get(owner) else fail mistake(place, "nothing is named '{owner}'")
  choices = Property.all.filter(property => property.kind == kind)
  property = choices.first_where(choice => choice.field == field) else {
    fields = choices.map(choice => choice.field).join(", ")
    fail mistake(place, "a {kind.name} has no '{field}'. It has {fields}")
  }

  Quantity { owner, index, property }
}

// Faults that contradict each other aren't quietly left out, since the engineers may have meant
// them to combine, and would think that their pair had been tried.
fn read_exclusions(entries: [List<Text>], all_faults: [Fault]) -> Exclusions fails Mistake {
  claim if succeeds { are_pairs_compatible(all_faults, result.groups) }

  // The groups are the file's, with the faults that it names.
  claim if succeeds {
    result.groups.size == entries.size
      and every i, group in result.groups { are_named(group, entries[i], all_faults) }
  }

  groups = List.filled_by(entries.size, i => read_group(entries[i], all_faults, "exclusive[{i}]"))
  exclusions = Exclusions(all_faults.size, groups)
  for case in cases.list(all_faults.size, exclusions) {
    :pair(first, second) = case else continue
    if faults.contradiction(all_faults[first], all_faults[second]) is some(subject) {
      both = "'{all_faults[first].name}' and '{all_faults[second].name}'"
      fail mistake("exclusive", "needs a group with {both}, since they disagree about '{subject}'")
    }
  }

  exclusions
}

fn read_group(members: [Text], all_faults: [Fault], place: Str) -> Group fails Mistake {
  claim if succeeds { are_named(result, members, all_faults) }

  var group = List<Size>()
  for name in members {
    fault = all_faults.find_where(each => each.name == name)
      else fail mistake(place, "no fault is named '{name}'")
    if group.has(fault) { fail mistake(place, "lists '{name}' twice") }
    group.push(fault)
  }

  if group.size < 2 { fail mistake(place, "needs at least two faults") }
  group
}
