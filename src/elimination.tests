import random

fn joint(leak: F64, to: Size, weight: F64) -> Column {
  Column { leak, couplings: [Coupling { to, weight }] }
}

test "a weak leak isn't lost beside a strong joint" {
  plan = Plan(2, [(0, 1)])
  changes = plan.solve([joint(0.0, 1, 1e12), joint(1e-9, 0, 1e12)], [1e-9, 0.0])
  expect changes.all(change => change.is_near(1.0, 1e-12))
}

test "equations with no leak have no finite answer" {
  changes = Plan(2, [(0, 1)]).solve([joint(0.0, 1, 2.0), joint(0.0, 0, 3.0)], [1.0, 0.0])
  expect not changes.all(change => change.is_finite())
}

test "a hub goes late, so that its spokes aren't joined to each other" {
  plan = Plan(6, [(0, 1), (0, 2), (0, 3), (0, 4), (0, 5)])
  expect plan.later.sum(rows => rows.size) == 5
}

test "finds the changes that a surplus was made from" (seed: u32) {
  var rng = random.new(seed)
  size = rng.between(1, 30)
  var columns = List.filled_by(size, _ => Column { leak: 0.01 + rng.float() })
  var joined = List<(Size, Size)>()
  for _ in 0..rng.below(4 * size) {
    (a, b) = (rng.below(size), rng.below(size))
    if a == b { continue }
    joined.push((a, b))
    columns[a].couplings.push(Coupling { to: b, weight: 10.0 * rng.float() })
    columns[b].couplings.push(Coupling { to: a, weight: 10.0 * rng.float() })
  }

  expected = List.filled_by(size, _ => rng.normal())
  var surplus = List.filled(size, 0.0)
  for unknown, column in columns {
    surplus[unknown] += column.leak * expected[unknown]
    for coupling in column.couplings {
      surplus[unknown] += coupling.weight * expected[unknown]
      surplus[coupling.to] -= coupling.weight * expected[unknown]
    }
  }

  for unknown, change in Plan(size, joined).solve(columns, surplus) {
    expect change.is_near(expected[unknown], 1e-9)
  }
}
