// The proof that it doesn't matter which of a pair's faults is listed first.
part of faults

// A pair gives the same network, or the same impossible value, whichever fault is first.
pub proof fn order_is_ignored(nominal: Network, first: SizedFault, second: SizedFault) {
  require are_compatible_at_size(first, second)
  claim if outcome(nominal, [first, second]) returns one {
    if outcome(nominal, [second, first]) returns other { identical(one, other) }
  }

  same_changes(first, second)
  same_stuck(nominal, first, second)
}

// That's still so with a given fault, which comes first wherever the model lists it.
pub proof fn order_is_ignored_given(
  nominal: Network,
  given: SizedFault,
  first: SizedFault,
  second: SizedFault,
) {
  require are_compatible_at_size(first, second)
  claim if outcome(nominal, [given, first, second]) returns one {
    if outcome(nominal, [given, second, first]) returns other { identical(one, other) }
  }

  same_changes_given(given, first, second)
  same_stuck_given(nominal, given, first, second)
}

// So that holds in each trial of a pair that has sweeps, too.
pub proof fn sizes_stay_compatible(first: Fault, second: Fault, ours: Size, theirs: Size) {
  require are_compatible(first, second)
  claim if first.at_size(ours) returns one {
    if second.at_size(theirs) returns other { are_compatible_at_size(one, other) }
  }
}

type Outcome = possible(Network) | impossible(OutOfRange)

fn outcome(nominal: Network, faults: [SizedFault]) -> Outcome {
  :possible(apply(nominal, faults) catch e { return :impossible(e) })
}

proof fn same_changes(first: SizedFault, second: SizedFault) {
  claim identical(ordered_changes([first, second]), ordered_changes([second, first]))
}

proof fn same_stuck(nominal: Network, first: SizedFault, second: SizedFault) {
  require are_compatible_at_size(first, second)
  claim if with_stuck(nominal, stuck_heaters([first, second])) returns one {
    if with_stuck(nominal, stuck_heaters([second, first])) returns other { identical(one, other) }
  }

  prove identical(stuck_heaters([first, second]), first.stuck + second.stuck)
  prove identical(stuck_heaters([second, first]), second.stuck + first.stuck)
  prove every index, heater in nominal.heaters {
    control_after(heater.control, index, first.stuck + second.stuck)
      == control_after(heater.control, index, second.stuck + first.stuck)
  } by {
    control_after_both(heater.control, index, first.stuck, second.stuck)
  }
}

proof fn same_changes_given(given: SizedFault, first: SizedFault, second: SizedFault) {
  claim identical(ordered_changes([given, first, second]), ordered_changes([given, second, first]))
}

proof fn same_stuck_given(
  nominal: Network,
  given: SizedFault,
  first: SizedFault,
  second: SizedFault,
) {
  require are_compatible_at_size(first, second)
  claim if with_stuck(nominal, stuck_heaters([given, first, second])) returns one {
    if with_stuck(nominal, stuck_heaters([given, second, first])) returns other {
      identical(one, other)
    }
  }

  spec forward = first.stuck + second.stuck
  spec backward = second.stuck + first.stuck
  prove identical(stuck_heaters([given, first, second]), given.stuck + forward)
  prove identical(stuck_heaters([given, second, first]), given.stuck + backward)
  prove every index, heater in nominal.heaters {
    control_after(heater.control, index, given.stuck + forward)
      == control_after(heater.control, index, given.stuck + backward)
  } by {
    // Both orders start from what the given fault leaves.
    control_after_both(heater.control, index, given.stuck, forward)
    control_after_both(heater.control, index, given.stuck, backward)
    spec start = control_after(heater.control, index, given.stuck)
    control_after_both(start, index, first.stuck, second.stuck)  // One order, and then the other.
    control_after_both(start, index, second.stuck, first.stuck)  // The two agree from there.
  }
}

proof fn control_after_both(
  control: Control,
  index: Int,
  first: [StuckHeater],
  second: [StuckHeater],
) {
  claim control_after(control, index, first + second)
    == control_after(control_after(control, index, first), index, second)
}
