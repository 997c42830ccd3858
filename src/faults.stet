// Faults, and what they do to a network.
part faults/meaning, faults/either_order

import ./network { Boundary, Control, Heater, Link, Network, Part, absolute_zero_c }
import ./on_paper

pub type Kind = part | boundary | link | heater

// The values that a quantity can physically have.
pub table Range | rule: Str {
  not_negative  | "must be 0 or more"
  fraction      | "must be from 0 to 1"
  temperature   | "must be -273.15 or more"
}

pub fn Range.has(self, value: F64) -> Bool {
  value.is_finite() and match self {
    :not_negative => value >= 0.0
    :fraction => 0.0 <= value <= 1.0
    :temperature => value >= absolute_zero_c
  }
}

// What a fault can change, and its name in a model.
pub table Property | kind: Kind | field: Str        | range: Range {
  dissipation      | :part      | "power_w"         | :not_negative
  sunlit_area      | :part      | "sunlit_area_m2"  | :not_negative
  absorptivity     | :part      | "absorptivity"    | :fraction
  temperature      | :boundary  | "temperature_c"   | :temperature
  conductance      | :link      | "conductance_w_k" | :not_negative
  radiation        | :link      | "radiation_m2"    | :not_negative
  heater_power     | :heater    | "power_w"         | :not_negative
  setpoint         | :heater    | "setpoint_c"      | :temperature
}

// One number in a network. `index` is a position in the list for the property's kind.
pub data Quantity { owner: Text, index: Size, property: Property }

pub fn Quantity.name(self) -> Text { "{@owner}.{@property.field}" }

pub fn value_of(network: Network, quantity: Quantity) -> edit F64 {
  match quantity.property {
    :dissipation => network.parts[quantity.index].power_w
    :sunlit_area => network.parts[quantity.index].sunlit_area_m2
    :absorptivity => network.parts[quantity.index].absorptivity
    :temperature => network.boundaries[quantity.index].temperature_c
    :conductance => network.links[quantity.index].conductance_w_k
    :radiation => network.links[quantity.index].radiation_m2
    :heater_power => network.heaters[quantity.index].power_w
    :setpoint => network.heaters[quantity.index].setpoint_c
  }
}

// Changes are made in this order.
pub type Operation = set | scale | add

// A sweep's sizes rise.
pub type Amount = fixed(F64) | swept(sizes: List<F64>)

pub data Change { quantity: Quantity, operation: Operation, amount: Amount }
pub data StuckHeater { name: Text, index: Size, control: Control }

// A fault as the model gives it.
pub data Fault {
  name: Text,
  description: Text = "",
  changes: List<Change> = [],
  stuck: List<StuckHeater> = [],
} where changes.count(change => change.amount is :swept(_)) <= 1

// What a fault does in one trial, where each amount is one number.
pub data SizedFault { changes: List<SizedChange>, stuck: List<StuckHeater> }
pub data SizedChange { quantity: Quantity, operation: Operation, amount: F64 }

// It's none if the fault has no sweep.
pub fn Fault.swept_sizes(self) -> [F64]? {
  claim (result is none) == every change in @changes { change.amount is :fixed(_) }
  claim every change in @changes {
    if change.amount is :swept(sizes) { result is some(found) and identical(found, sizes) }
  }

  for change in @changes {
    if change.amount is :swept(sizes) { return sizes }
  }

  none
}

// A fault with no sweep has just one size.
pub fn Fault.size_count(self) -> Size {
  if @swept_sizes() is some(sizes) { sizes.size } else { 1 }
}

// The fault with one of its sizes written in, in place of its sweep.
pub fn Fault.at_size(self, position: Size) -> SizedFault {
  // Only the swept change's amount moves, and it becomes that size.
  claim identical(result.stuck, @stuck)
  claim result.changes.size == @changes.size
  claim every at, change in @changes { is_at_size(result.changes[at], change, position) }

  SizedFault { changes: @changes.map(change => change.at_size(position)), stuck: @stuck }
}

fn Change.at_size(self, position: Size) -> SizedChange {
  amount = match @amount {
    :fixed(number) => number
    :swept(sizes) => sizes[position]
  }

  SizedChange { quantity: @quantity, operation: @operation, amount }
}

pub data OutOfRange { quantity: Quantity, value: F64 }

pub fn OutOfRange.message(self) -> Text {
  "{@quantity.name()} would be {@value}, but {@quantity.property.range.rule}"
}

// Returns the network with these faults in it. They mustn't contradict each other.
pub fn apply(nominal: Network, faults: [SizedFault]) -> Network fails OutOfRange {
  // Each change of each fault is made, each heater that one names is stuck, and all else is kept.
  claim if succeeds {
    is_changed(result, with_stuck(nominal, stuck_heaters(faults)), ordered_changes(faults))
  }

  claim fails == is_impossible(nominal, ordered_changes(faults))

  with_changes(with_stuck(nominal, stuck_heaters(faults)), ordered_changes(faults))
}

fn stuck_heaters(faults: [SizedFault]) -> List<StuckHeater> {
  claim identical(result, faults.flat_map(fault => fault.stuck))

  faults.flat_map(fault => fault.stuck)
}

fn ordered_changes(faults: [SizedFault]) -> List<SizedChange> {
  // No change is lost or repeated, and values are set, then scaled and then added to.
  claim is_permutation(result, faults.flat_map(fault => fault.changes))
  claim result.sorted((a, b) => Int(a.operation) < Int(b.operation))
  claim result.sorted((a, b) => a.sort_key() < b.sort_key())

  faults.flat_map(fault => fault.changes).sorted_by(change => change.sort_key())
}

// No two different changes tie. So the order of the faults can't affect the rounding, or which of
// several impossible values is reported.
fn SizedChange.sort_key(self) -> (Int, Int, Size, u64, Str) {
  (Int(@operation), Int(@quantity.property), @quantity.index, @amount.bits(), @quantity.owner[..])
}

fn with_changes(take network: Network, changes: [SizedChange]) -> Network fails OutOfRange {
  claim if succeeds { is_changed(result, old network, changes) }
  claim fails == is_impossible(old network, changes)

  for at, change in changes {
    invariant is_changed(network, old network, changes[..at])

    edit value = value_of(edit network, change.quantity)
    match change.operation {
      :set => value = change.amount
      :scale => value = on_paper.product(value, change.amount)
      :add => value = on_paper.sum(value, change.amount)
    }
  }

  for change in changes {
    (quantity, value) = (change.quantity, value_of(network, change.quantity))
    if not quantity.property.range.has(value) { fail OutOfRange { quantity, value } }
  }

  network
}

fn with_stuck(nominal: Network, heaters: [StuckHeater]) -> Network {
  claim identical(result, Network { ..nominal, heaters: result.heaters })
  claim result.heaters.size == nominal.heaters.size
  claim every index, heater in nominal.heaters {
    identical(result.heaters[index], Heater {
      ..heater,
      control: control_after(heater.control, index, heaters),
    })
  }

  var network = copy nominal
  for stuck in heaters { network.heaters[stuck.index].control = stuck.control }

  network
}

// Names a quantity that the two faults set to different values, as they do if either sweeps it, or
// a heater that they stick in different ways. Such faults have no meaning together.
pub fn contradiction(first: Fault, second: Fault) -> Text? {
  claim (result is none) == are_compatible(first, second)

  for ours in first.changes {
    is_contradicted = ours.operation is :set and second.changes.any(theirs => {
      theirs.operation is :set
        and theirs.quantity == ours.quantity
        and (theirs.amount != ours.amount or ours.amount is :swept(_))
    })

    if is_contradicted { return ours.quantity.name() }
  }

  stuck_both_ways(first, second)
}

// Names a heater that one of the faults sticks on, and the other off.
pub fn stuck_both_ways(first: Fault, second: Fault) -> Text? {
  for ours in first.stuck {
    if second.stuck.any(theirs => theirs.index == ours.index and theirs.control != ours.control) {
      return ours.name
    }
  }

  none
}
