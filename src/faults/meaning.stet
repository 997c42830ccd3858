// What faults mean, in the terms that the claims use.
part of faults

// Neither sets a value, or sticks a heater, differently from the other.
pub spec fn are_compatible(first: Fault, second: Fault) -> Bool {
  are_values_agreed = every a in first.changes {
    every b in second.changes {
      if a.operation is :set and b.operation is :set and a.quantity == b.quantity {
        a.amount == b.amount
      }
    }
  }

  are_values_agreed and every a in first.stuck {
    every b in second.stuck { a.index != b.index or a.control == b.control }
  }
}

// How the heater at `index` is controlled once these heaters have stuck.
spec fn control_after(control: Control, index: Int, heaters: [StuckHeater]) -> Control {
  claim if heaters.any(stuck => stuck.index == index) {
    heaters.any(stuck => stuck.index == index and stuck.control == result)
  } else {
    result == control
  }

  last = heaters.last() else return control
  if last.index == index {
    last.control
  } else {
    control_after(control, index, heaters[..heaters.size - 1])
  }
}
