// Suspected faults, and what they do to a network.
import ./network { Control, Network, absolute_zero_c }

pub type Kind = part | boundary | link | heater

// The values that a quantity can physically have.
pub table Range | rule: Str {
  not_negative  | "must be 0 or more"
  fraction      | "must be from 0 to 1"
  temperature   | "must be -273.15 or more"
}

pub fn Range.has(self, value: F64) -> Bool {
  value.is_finite() and match self {
    :not_negative => value >= 0.0
    :fraction => 0.0 <= value <= 1.0
    :temperature => value >= absolute_zero_c
  }
}

// What a fault can change, and its name in a model.
pub table Property | kind: Kind | field: Str        | range: Range {
  dissipation      | :part      | "power_w"         | :not_negative
  sunlit_area      | :part      | "sunlit_area_m2"  | :not_negative
  absorptivity     | :part      | "absorptivity"    | :fraction
  temperature      | :boundary  | "temperature_c"   | :temperature
  conductance      | :link      | "conductance_w_k" | :not_negative
  radiation        | :link      | "radiation_m2"    | :not_negative
  heater_power     | :heater    | "power_w"         | :not_negative
  setpoint         | :heater    | "setpoint_c"      | :temperature
}

// One number in a network. `index` is a position in the list for the property's kind.
pub data Quantity { owner: Text, index: Size, property: Property }

pub fn Quantity.name(self) -> Text { "{@owner}.{@property.field}" }

pub fn value_of(network: Network, quantity: Quantity) -> edit F64 {
  match quantity.property {
    :dissipation => network.parts[quantity.index].power_w
    :sunlit_area => network.parts[quantity.index].sunlit_area_m2
    :absorptivity => network.parts[quantity.index].absorptivity
    :temperature => network.boundaries[quantity.index].temperature_c
    :conductance => network.links[quantity.index].conductance_w_k
    :radiation => network.links[quantity.index].radiation_m2
    :heater_power => network.heaters[quantity.index].power_w
    :setpoint => network.heaters[quantity.index].setpoint_c
  }
}

// Changes are made in this order.
pub type Operation = set | scale | add

pub data Change { quantity: Quantity, operation: Operation, amount: F64 }
pub data StuckHeater { name: Text, index: Size, control: Control }

pub data Fault {
  name: Text,
  description: Text = "",
  changes: List<Change> = [],
  stuck: List<StuckHeater> = [],
}

pub data OutOfRange { quantity: Quantity, value: F64 }

pub fn OutOfRange.message(self) -> Text {
  "{@quantity.name()} would be {@value}, but {@quantity.property.range.rule}"
}

// Returns the network with these faults in it. They mustn't contradict each other.
pub fn apply(nominal: Network, faults: [Fault]) -> Network fails OutOfRange {
  var network = copy nominal

  // Sorting by amount too makes even the rounding the same for either order of the faults.
  var changes = faults.flat_map(fault => fault.changes)
  changes.sort_by(change => (Int(change.operation), change.amount))
  for change in changes {
    edit value = value_of(edit network, change.quantity)
    match change.operation {
      :set => value = change.amount
      :scale => value *= change.amount
      :add => value += change.amount
    }
  }

  for change in changes {
    (quantity, value) = (change.quantity, value_of(network, change.quantity))
    if not quantity.property.range.has(value) { fail OutOfRange { quantity, value } }
  }

  for fault in faults {
    for stuck in fault.stuck { network.heaters[stuck.index].control = stuck.control }
  }

  network
}

// Names a quantity that the two faults set to different values, or a heater that they stick in
// different ways. Such faults have no meaning together.
pub fn contradiction(first: Fault, second: Fault) -> Text? {
  for ours in first.changes {
    is_contradicted = ours.operation is :set and second.changes.any(theirs => {
      theirs.operation is :set and theirs.quantity == ours.quantity and theirs.amount != ours.amount
    })

    if is_contradicted { return ours.quantity.name() }
  }

  for ours in first.stuck {
    if second.stuck.any(theirs => theirs.index == ours.index and theirs.control != ours.control) {
      return ours.name
    }
  }

  none
}
