// Decides which combinations of faults are tried. Faults are numbered from 0.

pub type Case = nominal | single(Size) | pair(Size, Size)

// Faults of which at most one can be present.
pub type Group = List<Size>

pub fn Case.faults(self) -> List<Size> {
  match self {
    :nominal => []
    :single(fault) => [fault]
    :pair(first, second) => [first, second]
  }
}

// The cases that have only some of this one's faults.
pub fn Case.smaller(self) -> List<Case> {
  match self {
    :nominal => []
    :single(_) => [:nominal]
    :pair(first, second) => [:nominal, :single(first), :single(second)]
  }
}

// A pair is only permitted with its lower number first, so that it has one spelling.
pub spec fn is_permitted(case: Case, fault_count: Int, exclusive: [Group], given: Size?) -> Bool {
  match case {
    :nominal => true
    :single(fault) => fault < fault_count and can_join(fault, exclusive, given)
    :pair(first, second) => first < second < fault_count
      and can_join(first, exclusive, given)
      and can_join(second, exclusive, given)
      and every group in exclusive { not (group.has(first) and group.has(second)) }
  }
}

spec fn can_join(fault: Size, exclusive: [Group], given: Size?) -> Bool {
  present = given else return true
  fault != present and every group in exclusive { not (group.has(fault) and group.has(present)) }
}

pub fn are_exclusive(exclusive: [Group], first: Size, second: Size) -> Bool {
  exclusive.any(group => group.has(first) and group.has(second))
}

// A given fault is in every trial already, so a case can't have it, or a fault that it excludes.
pub fn is_suspect(fault: Size, exclusive: [Group], given: Size?) -> Bool {
  claim result == can_join(fault, exclusive, given)

  present = given else return true
  fault != present and not are_exclusive(exclusive, fault, present)
}

// The nominal case, then each suspect alone, and then the pairs.
pub fn list(fault_count: Size, exclusive: [Group], given: Size? = none) -> List<Case> {
  // Each permitted case is listed exactly once, and nothing else is.
  claim every case: Case {
    result.count(each => each == case)
      == if is_permitted(case, fault_count, exclusive, given) { 1 } else { 0 }
  }

  var cases: List<Case> = [:nominal]
  for fault in 0..fault_count {
    invariant every case: Case {
      cases.count(each => each == case)
        == if case is :nominal
            or (case is :single(done) and done < fault and can_join(done, exclusive, given)) {
              1
            } else {
              0
            }
    }

    if is_suspect(fault, exclusive, given) { cases.push(:single(fault)) }
  }

  for first in 0..fault_count {
    for second in first + 1..fault_count {
      invariant every case: Case {
        cases.count(each => each == case)
          == if is_permitted(case, fault_count, exclusive, given)
              and is_before(case, first, second) {
                1
              } else {
                0
              }
      }

      are_suspects = is_suspect(first, exclusive, given) and is_suspect(second, exclusive, given)
      if are_suspects and not are_exclusive(exclusive, first, second) {
        cases.push(:pair(first, second))
      }
    }
  }

  cases
}

// Whether `list` comes to this case before it comes to the pair of `first` and `second`.
spec fn is_before(case: Case, first: Int, second: Int) -> Bool {
  if case is :pair(a, b) { a < first or (a == first and b < second) } else { true }
}
