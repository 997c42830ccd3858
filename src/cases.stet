// Decides which combinations of faults are tried. Faults are numbered from 0.

pub type Case = nominal | single(Size) | pair(Size, Size)

// Faults of which at most one can be present.
pub type Group = List<Size>

// A script may write a group for each pair, so searching the groups for every pair would take
// minutes. `by_pair` has each answer ready, in a row for each fault.
pub type Exclusions { pub readonly groups: List<Group>, by_pair: List<List<Bool>> }
  claim every first, row in @by_pair {
    every second, is_excluded in row { is_excluded == share_group(@groups, first, second) }
  }

spec fn share_group(groups: [Group], first: Size, second: Size) -> Bool {
  any group in groups { group.has(first) and group.has(second) }
}

pub fn Exclusions.new(fault_count: Size, take groups: List<Group>) -> Exclusions {
  claim result.groups == old groups

  var by_pair = List.filled(fault_count, List.filled(fault_count, false))
  for at, group in groups {
    for first_at, first in group {
      for second_at, second in group {
        invariant every a, row in by_pair {
          every b, is_excluded in row {
            is_excluded
              == (share_group(groups[..at], a, b)
                or (group[..first_at].has(a) and group.has(b))
                or (a == first and group[..second_at].has(b)))
          }
        }

        by_pair[first][second] = true
      }
    }
  }

  Exclusions { groups, by_pair }
}

pub fn Case.faults(self) -> List<Size> {
  match self {
    :nominal => []
    :single(fault) => [fault]
    :pair(first, second) => [first, second]
  }
}

// The cases that have only some of this one's faults.
pub fn Case.smaller(self) -> List<Case> {
  match self {
    :nominal => []
    :single(_) => [:nominal]
    :pair(first, second) => [:nominal, :single(first), :single(second)]
  }
}

// A pair is only permitted with its lower number first, so that it has one spelling.
pub spec fn is_permitted(case: Case, fault_count: Int, groups: [Group], given: Size?) -> Bool {
  match case {
    :nominal => true
    :single(fault) => fault < fault_count and can_join(fault, groups, given)
    :pair(first, second) => first < second < fault_count
      and can_join(first, groups, given)
      and can_join(second, groups, given)
      and every group in groups { not (group.has(first) and group.has(second)) }
  }
}

spec fn can_join(fault: Size, groups: [Group], given: Size?) -> Bool {
  present = given else return true
  fault != present and every group in groups { not (group.has(fault) and group.has(present)) }
}

pub fn are_exclusive(exclusions: Exclusions, first: Size, second: Size) -> Bool {
  claim result == share_group(exclusions.groups, first, second)

  exclusions.by_pair[first][second]
}

// A given fault is in every trial already, so a case can't have it, or a fault that it excludes.
pub fn is_suspect(fault: Size, exclusions: Exclusions, given: Size?) -> Bool {
  claim result == can_join(fault, exclusions.groups, given)

  present = given else return true
  fault != present and not are_exclusive(exclusions, fault, present)
}

// The nominal case, then each suspect alone, and then the pairs.
pub fn list(fault_count: Size, exclusions: Exclusions, given: Size? = none) -> List<Case> {
  // Each permitted case is listed exactly once, and nothing else is.
  claim every case: Case {
    result.count(each => each == case)
      == if is_permitted(case, fault_count, exclusions.groups, given) { 1 } else { 0 }
  }

  var cases: List<Case> = [:nominal]
  for fault in 0..fault_count {
    invariant every case: Case {
      cases.count(each => each == case)
        == if case is :nominal
            or (case is :single(done)
              and done < fault
              and can_join(done, exclusions.groups, given)) {
                1
              } else {
                0
              }
    }

    if is_suspect(fault, exclusions, given) { cases.push(:single(fault)) }
  }

  for first in 0..fault_count {
    for second in first + 1..fault_count {
      invariant every case: Case {
        cases.count(each => each == case)
          == if is_permitted(case, fault_count, exclusions.groups, given)
              and is_before(case, first, second) {
                1
              } else {
                0
              }
      }

      are_suspects = is_suspect(first, exclusions, given) and is_suspect(second, exclusions, given)
      if are_suspects and not are_exclusive(exclusions, first, second) {
        cases.push(:pair(first, second))
      }
    }
  }

  cases
}

// Whether `list` comes to this case before it comes to the pair of `first` and `second`.
spec fn is_before(case: Case, first: Int, second: Int) -> Bool {
  if case is :pair(a, b) { a < first or (a == first and b < second) } else { true }
}
