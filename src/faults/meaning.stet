// What faults mean, in the terms that the claims use.
part of faults

// Neither sets a value, or sticks a heater, differently from the other. A sweep agrees with
// nothing.
pub spec fn are_compatible(first: Fault, second: Fault) -> Bool {
  are_values_agreed = every a in first.changes {
    every b in second.changes {
      if a.operation is :set and b.operation is :set and a.quantity == b.quantity {
        a.amount is :fixed(ours) and b.amount is :fixed(theirs) and ours == theirs
      }
    }
  }

  are_values_agreed and are_stuck_alike(first.stuck, second.stuck)
}

// The same, for two faults in one trial.
pub spec fn are_compatible_at_size(first: SizedFault, second: SizedFault) -> Bool {
  are_values_agreed = every a in first.changes {
    every b in second.changes {
      if a.operation is :set and b.operation is :set and a.quantity == b.quantity {
        a.amount == b.amount
      }
    }
  }

  are_values_agreed and are_stuck_alike(first.stuck, second.stuck)
}

spec fn are_stuck_alike(first: [StuckHeater], second: [StuckHeater]) -> Bool {
  every a in first {
    every b in second { a.index != b.index or a.control == b.control }
  }
}

spec fn is_at_size(sized: SizedChange, change: Change, position: Size) -> Bool {
  sized.quantity == change.quantity
    and sized.operation == change.operation
    and match change.amount {
      :fixed(number) => identical(sized.amount, number)
      :swept(sizes) => position < sizes.size and identical(sized.amount, sizes[position])
    }
}

// How the heater at `index` is controlled once these heaters have stuck.
spec fn control_after(control: Control, index: Int, heaters: [StuckHeater]) -> Control {
  claim if heaters.any(stuck => stuck.index == index) {
    heaters.any(stuck => stuck.index == index and stuck.control == result)
  } else {
    result == control
  }

  last = heaters.last() else return control
  if last.index == index {
    last.control
  } else {
    control_after(control, index, heaters[..heaters.size - 1])
  }
}

// What one number becomes when these changes are made in turn.
spec fn value_after(value: F64, property: Property, index: Int, changes: [SizedChange]) -> F64 {
  last = changes.last() else return value
  before = value_after(value, property, index, changes[..changes.size - 1])
  if last.quantity.property != property or last.quantity.index != index { return before }
  match last.operation {
    :set => last.amount
    :scale => on_paper.product(before, last.amount)
    :add => on_paper.sum(before, last.amount)
  }
}

// Whether `after` is `before` with these changes and no others. It names each field itself, so that
// it doesn't share a slip in `value_of`.
spec fn is_changed(after: Network, before: Network, changes: [SizedChange]) -> Bool {
  identical(after.solar_flux_w_m2, before.solar_flux_w_m2)
    and after.parts.size == before.parts.size
    and after.boundaries.size == before.boundaries.size
    and after.links.size == before.links.size
    and after.heaters.size == before.heaters.size
    and every i, part in before.parts { identical(after.parts[i], part_after(part, i, changes)) }
    and every i, boundary in before.boundaries {
      identical(after.boundaries[i], boundary_after(boundary, i, changes))
    }
    and every i, link in before.links { identical(after.links[i], link_after(link, i, changes)) }
    and every i, heater in before.heaters {
      identical(after.heaters[i], heater_after(heater, i, changes))
    }
}

spec fn part_after(part: Part, index: Int, changes: [SizedChange]) -> Part {
  Part {
    ..part,
    power_w: value_after(part.power_w, :dissipation, index, changes),
    sunlit_area_m2: value_after(part.sunlit_area_m2, :sunlit_area, index, changes),
    absorptivity: value_after(part.absorptivity, :absorptivity, index, changes),
  }
}

spec fn boundary_after(boundary: Boundary, index: Int, changes: [SizedChange]) -> Boundary {
  Boundary {
    ..boundary,
    temperature_c: value_after(boundary.temperature_c, :temperature, index, changes),
  }
}

spec fn link_after(link: Link, index: Int, changes: [SizedChange]) -> Link {
  Link {
    ..link,
    conductance_w_k: value_after(link.conductance_w_k, :conductance, index, changes),
    radiation_m2: value_after(link.radiation_m2, :radiation, index, changes),
  }
}

spec fn heater_after(heater: Heater, index: Int, changes: [SizedChange]) -> Heater {
  Heater {
    ..heater,
    power_w: value_after(heater.power_w, :heater_power, index, changes),
    setpoint_c: value_after(heater.setpoint_c, :setpoint, index, changes),
  }
}

// Whether a changed number ends up outside its range. It may leave the range on the way.
spec fn is_impossible(network: Network, changes: [SizedChange]) -> Bool {
  any change in changes {
    Quantity { property, index, .. } = change.quantity
    exists_in(network, change.quantity)
      and not property.range.has(
        value_after(value_of(network, change.quantity), property, index, changes)
      )
  }
}

spec fn exists_in(network: Network, quantity: Quantity) -> Bool {
  quantity.index < match quantity.property.kind {
    :part => network.parts.size
    :boundary => network.boundaries.size
    :link => network.links.size
    :heater => network.heaters.size
  }
}
