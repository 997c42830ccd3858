// Decides which combinations of faults are tried. Faults are numbered from 0.

pub type Case = nominal | single(Size) | pair(Size, Size)

// Faults of which at most one can be present.
pub type Group = List<Size>

pub fn Case.faults(self) -> List<Size> {
  match self {
    :nominal => []
    :single(fault) => [fault]
    :pair(first, second) => [first, second]
  }
}

// The cases that have only some of this one's faults.
pub fn Case.smaller(self) -> List<Case> {
  match self {
    :nominal => []
    :single(_) => [:nominal]
    :pair(first, second) => [:nominal, :single(first), :single(second)]
  }
}

// A pair is only permitted with its lower number first, so that it has one spelling.
pub spec fn is_permitted(case: Case, fault_count: Int, exclusive: [Group]) -> Bool {
  match case {
    :nominal => true
    :single(fault) => fault < fault_count
    :pair(first, second) => first < second < fault_count
      and every group in exclusive { not (group.has(first) and group.has(second)) }
  }
}

pub fn are_exclusive(exclusive: [Group], first: Size, second: Size) -> Bool {
  exclusive.any(group => group.has(first) and group.has(second))
}

// The nominal case, then each fault alone, and then the pairs.
pub fn list(fault_count: Size, exclusive: [Group]) -> List<Case> {
  // Each permitted case is listed exactly once, and nothing else is.
  claim every case: Case {
    result.count(each => each == case)
      == if is_permitted(case, fault_count, exclusive) { 1 } else { 0 }
  }

  var cases: List<Case> = [:nominal]
  for fault in 0..fault_count {
    invariant every case: Case {
      cases.count(each => each == case)
        == if case is :nominal or (case is :single(done) and done < fault) { 1 } else { 0 }
    }

    cases.push(:single(fault))
  }

  for first in 0..fault_count {
    for second in first + 1..fault_count {
      invariant every case: Case {
        cases.count(each => each == case)
          == if is_permitted(case, fault_count, exclusive) and is_before(case, first, second) {
            1
          } else {
            0
          }
      }

      if not are_exclusive(exclusive, first, second) { cases.push(:pair(first, second)) }
    }
  }

  cases
}

// Whether `list` comes to this case before it comes to the pair of `first` and `second`.
spec fn is_before(case: Case, first: Int, second: Int) -> Bool {
  if case is :pair(a, b) { a < first or (a == first and b < second) } else { true }
}
