fn listed(fault_count: Size, take groups: List<Group>, given: Size? = none) -> List<Case> {
  list(fault_count, Exclusions(fault_count, groups), given)
}

test "with no faults, there's only the nominal case" { expect listed(0, []) == [:nominal] }

test "singles come before pairs" {
  expect listed(3, [])
    == [:nominal, :single(0), :single(1), :single(2), :pair(0, 1), :pair(0, 2), :pair(1, 2)]
}

test "a group excludes each pair in it, in any order, and groups don't chain" {
  pairs = listed(4, [[2, 0, 1], [3, 2]]).filter(case => case is :pair(_, _))
  expect pairs == [:pair(0, 3), :pair(1, 3)]
}

test "no case has the given fault" {
  expect listed(1, [], given: 0) == [:nominal]
  expect listed(3, [], given: 1) == [:nominal, :single(0), :single(2), :pair(0, 2)]
}

test "no case has a fault that the given one excludes, and other groups still apply" {
  expect listed(5, [[2, 0], [0, 1], [3, 4]], given: 2)
    == [:nominal, :single(1), :single(3), :single(4), :pair(1, 3), :pair(1, 4)]
}
