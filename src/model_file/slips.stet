// Refuses a slip: a change that has nothing to act on, alone or in any pair. Its fault could
// otherwise be ruled out without really being tried.
part of model_file

// The quantities that a fault changes by an amount above 0, and how it changes each.
type PositiveChanges = Set<(Quantity, Operation)>

fn positive_changes(fault: Fault) -> PositiveChanges {
  claim every quantity: Quantity {
    every operation: Operation {
      result.has((quantity, operation)) == has_positive_change(fault.changes, quantity, operation)
    }
  }

  var found = PositiveChanges()
  for change in fault.changes {
    if is_above_zero(change.amount) { found.add((change.quantity, change.operation)) }
  }

  found
}

// A sweep is above 0 if its last size is, since that's its largest.
fn is_above_zero(amount: Amount) -> Bool {
  match amount {
    :fixed(number) => number > 0.0
    :swept(sizes) => sizes[sizes.size - 1] > 0.0
  }
}

fn check_slips(file: ModelFile, all_faults: [Fault], exclusions: Exclusions) fails Mistake {
  claim fails == has_slip(file, all_faults, exclusions.groups)

  positive = all_faults.map(fault => positive_changes(fault))
  for at, fault in all_faults {
    for done, change in fault.changes {
      invariant every earlier in 0..done {
        not is_slip(fault.changes[earlier], at, file, all_faults, exclusions.groups)
      }

      needed = needed_by(change) else continue
      if not file.leaves_out(needed) { continue }

      // Adding comes after scaling, so it gives a scale nothing to act on, but it can give an area.
      can_act = does_partner_make((needed, :set), at, positive, exclusions)
        or (change.quantity.property is :absorptivity
          and does_partner_make((needed, :add), at, positive, exclusions))
      if not can_act {
        fail mistake("faults[{at}].{change.operation.name}", slip_problem(change, needed))
      }
    }
  }
}

// The quantity that has to be above 0 for the change to do anything, if there's one.
fn needed_by(change: Change) -> Quantity? {
  if change.quantity.property is :absorptivity {
    return Quantity { ..change.quantity, property: :sunlit_area }
  }

  if change.operation is :scale { change.quantity } else { none }
}

// A fault's partners are itself and each fault that it may be paired with.
fn does_partner_make(
  change: (Quantity, Operation),
  fault: Size,
  positive: [PositiveChanges],
  exclusions: Exclusions,
) -> Bool {
  for other, changes in positive {
    if not changes.has(change) { continue }
    if other == fault or not cases.are_exclusive(exclusions, fault, other) { return true }
  }

  false
}

// Whether the quantity is 0 only because the file doesn't give it. A written 0 is taken as meant.
fn ModelFile.leaves_out(self, quantity: Quantity) -> Bool {
  match quantity.property {
    :dissipation => @parts[quantity.index].power_w is none
    :sunlit_area => @parts[quantity.index].sunlit_area_m2 is none
    :conductance => @links[quantity.index].conductance_w_k is none
    :radiation => @links[quantity.index].radiation_m2 is none
    :absorptivity | :temperature | :heater_power | :setpoint => false
  }
}

fn slip_problem(change: Change, needed: Quantity) -> Text {
  omission = "'{needed.owner}' gives no {needed.property.field}"
  if change.quantity.property is :absorptivity {
    "{omission}, so its absorptivity changes nothing. Give the area as 0 if that's meant"
  } else {
    "{omission}, so scaling it changes nothing. Give it as 0 if that's meant"
  }
}
