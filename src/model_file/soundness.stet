// What's true of every model that's accepted. The limits are the README's, written out again so
// that they don't share a slip in `Range.has`.
part of model_file

spec fn is_amount(value: F64) -> Bool { value.is_finite() and value >= 0.0 }

spec fn is_temperature(celsius: F64) -> Bool { celsius.is_finite() and celsius >= -273.15 }

// Each number is physically possible.
spec fn is_physical(network: Network) -> Bool {
  is_amount(network.solar_flux_w_m2)
    and every part in network.parts {
      is_amount(part.power_w) and is_amount(part.sunlit_area_m2) and 0.0 <= part.absorptivity <= 1.0
    }
    and every boundary in network.boundaries { is_temperature(boundary.temperature_c) }
    and every link in network.links {
      is_amount(link.conductance_w_k) and is_amount(link.radiation_m2)
    }
    and every heater in network.heaters {
      is_amount(heater.power_w) and is_temperature(heater.setpoint_c)
    }
}

// Something was observed, and each range could be met. Otherwise every case would be consistent, or
// none could be.
spec fn can_judge(observed: [Observation]) -> Bool {
  observed.size > 0 and every range in observed { range.min_c <= range.max_c }
}

// Each fault does something, and has a name that can't be taken for another case's.
spec fn are_distinct(all_faults: [Fault]) -> Bool {
  every at, fault in all_faults {
    fault.changes.size + fault.stuck.size > 0
      and fault.name != "nominal"
      and not fault.name.has('+')
      and every earlier in 0..at { all_faults[earlier].name != fault.name }
  }
}

// No pair that's tried contradicts itself, which is what `faults.order_is_ignored` needs.
spec fn are_pairs_compatible(all_faults: [Fault], groups: [Group]) -> Bool {
  every first: Size {
    every second: Size {
      if cases.is_permitted(:pair(first, second), all_faults.size, groups, none) {
        faults.are_compatible(all_faults[first], all_faults[second])
      }
    }
  }
}

// So no suspect can undo what a given fault sets or sticks.
pub proof fn given_is_compatible(model: Model, given: Size, suspect: Size) {
  require are_pairs_compatible(model.faults, model.exclusions.groups), given < model.faults.size
  require cases.is_permitted(:single(suspect), model.faults.size, model.exclusions.groups, given)
  claim faults.are_compatible(model.faults[given], model.faults[suspect])
}

spec fn are_named(group: [Size], names: [Text], all_faults: [Fault]) -> Bool {
  group.size == names.size and every at, fault in group {
    fault < all_faults.size and all_faults[fault].name == names[at]
  }
}

// Whether a change has nothing to act on, by the README's two rules.
spec fn has_slip(file: ModelFile, all_faults: [Fault], groups: [Group]) -> Bool {
  any at, fault in all_faults {
    any change in fault.changes { is_slip(change, at, file, all_faults, groups) }
  }
}

spec fn is_slip(
  change: Change,
  fault: Size,
  file: ModelFile,
  all_faults: [Fault],
  groups: [Group],
) -> Bool {
  if change.quantity.property is :absorptivity {
    area = Quantity { ..change.quantity, property: :sunlit_area }
    is_left_out(area, file)
      and not is_supplied(area, :set, fault, all_faults, groups)
      and not is_supplied(area, :add, fault, all_faults, groups)
  } else {
    change.operation is :scale
      and is_left_out(change.quantity, file)
      and not is_supplied(change.quantity, :set, fault, all_faults, groups)
  }
}

spec fn is_left_out(quantity: Quantity, file: ModelFile) -> Bool {
  match quantity.property {
    :dissipation => file.parts.get(quantity.index) is some(part) and part.power_w is none
    :sunlit_area => file.parts.get(quantity.index) is some(part) and part.sunlit_area_m2 is none
    :conductance => file.links.get(quantity.index) is some(link) and link.conductance_w_k is none
    :radiation => file.links.get(quantity.index) is some(link) and link.radiation_m2 is none
    else => false
  }
}

// Whether the fault, or one that it's tried with, makes this change by an amount above 0.
spec fn is_supplied(
  quantity: Quantity,
  operation: Operation,
  fault: Size,
  all_faults: [Fault],
  groups: [Group],
) -> Bool {
  any other, partner in all_faults {
    (other == fault
        or cases.is_permitted(
          :pair(min(fault, other), max(fault, other)),
          all_faults.size,
          groups,
          none,
        ))
      and has_positive_change(partner.changes, quantity, operation)
  }
}

spec fn has_positive_change(changes: [Change], quantity: Quantity, operation: Operation) -> Bool {
  any change in changes {
    change.quantity == quantity and change.operation == operation and match change.amount {
      :fixed(number) => number > 0.0
      :swept(sizes) => sizes.last() is some(to) and to > 0.0
    }
  }
}
