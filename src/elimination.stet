// Solves the sparse linear equations of one Newton step, by Gaussian elimination.
//
// Warming a part by a kelvin sends more heat to its neighbors (its couplings) and to whatever has a
// fixed temperature (its leak), and the diagonal entry of its column is the sum of those. That
// stays true as parts are eliminated, so each pivot is worked out as such a sum and never by
// subtracting (the method of Grassmann, Taksar and Heyman). It needs no row swaps, and it stays
// accurate where a bolted joint conducts a billion times more than a blanket beside it.

pub data Coupling { to: Size, weight: F64 }
pub data Column { leak: F64 = 0.0, couplings: List<Coupling> = [] }

// The order of elimination, and the entries that it fills in. It depends only on which unknowns are
// joined, so one plan serves every step of every case.
pub type Plan {
  order: List<Size>,
  earlier: List<List<Size>>,  // For each unknown, the neighbors that go before it, in order.
  later: List<List<Size>>,    // For each unknown, the neighbors that are left when it goes.
}

// Always eliminates the unknown that has the fewest neighbors left, which keeps the fill small.
pub fn Plan.new(size: Size, joined: [(Size, Size)]) -> Plan {
  var neighbors = List.filled(size, Set<Size>())
  for (a, b) in joined {
    neighbors[a].add(b)
    neighbors[b].add(a)
  }

  var plan = Plan {
    order: [],
    earlier: List.filled(size, List<Size>()),
    later: List.filled(size, List<Size>()),
  }

  var remaining = List<Size>()
  for unknown in 0..size { remaining.push(unknown) }
  while remaining.find_min_by(unknown => neighbors[unknown].size) is some(at) {
    pivot = remaining.swap_remove(at)
    others = neighbors[pivot].keys()
    for other in others {
      plan.earlier[other].push(pivot)
      _ = neighbors[other].swap_remove(pivot)

      // Once it's joined to all that remain, there's nothing left to fill in.
      if neighbors[other].size == remaining.size - 1 { continue }
      for next in others {
        if next != other { neighbors[other].add(next) }
      }
    }

    plan.order.push(pivot)
    plan.later[pivot] = others
  }

  plan
}

// One column after elimination. `upper` lines up with the plan's `earlier`, and `lower` with its
// `later`. `lower` and `leak` are fractions of the pivot.
data Factor { pivot: F64 = 0.0, leak: F64 = 0.0, upper: List<F64> = [], lower: List<F64> = [] }

fn Plan.factors(self, columns: [Column]) -> List<Factor> {
  var factors = List.filled(columns.size, Factor {}), work = List.filled(columns.size, 0.0)
  for unknown in @order {
    var leak = columns[unknown].leak
    for coupling in columns[unknown].couplings { work[coupling.to] += coupling.weight }

    var upper = List.filled(@earlier[unknown].size, 0.0)
    for at, gone in @earlier[unknown] {
      weight = replace(edit work[gone], 0.0)
      factor = factors[gone]
      upper[at] = weight
      leak += weight * factor.leak
      for i, row in @later[gone] { work[row] += weight * factor.lower[i] }
    }

    work[unknown] = 0.0  // Heat that comes back to this unknown isn't part of its pivot.
    var lower = @later[unknown].map(row => replace(edit work[row], 0.0))
    pivot = leak + lower.sum()
    for edit weight in lower { weight /= pivot }
    factors[unknown] = Factor { pivot, leak: leak / pivot, upper, lower }
  }

  factors
}

// Returns the changes in temperature that carry away each part's surplus of heat. Couplings may
// only be between unknowns that the plan has joined. If some unknown has no way to a leak, the
// answer has a value that isn't finite.
pub fn Plan.solve(self, columns: [Column], take surplus: List<F64>) -> List<F64> {
  factors = @factors(columns)
  for unknown in @order {
    passed_on = surplus[unknown]
    for i, row in @later[unknown] { surplus[row] += passed_on * factors[unknown].lower[i] }
  }

  var changes = List.filled(surplus.size, 0.0)
  for unknown in reverse @order {
    change = surplus[unknown] / factors[unknown].pivot
    changes[unknown] = change
    for i, row in @earlier[unknown] { surplus[row] += change * factors[unknown].upper[i] }
  }

  changes
}
