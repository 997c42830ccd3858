// A plain account of a swept case's trials, gaps and verdict, written from the README. It runs the
// command only on models that have no sweep.
import ./reports { Reported, ReportedSize, reported }
import ./slow_model { WidenedRange }
import ./test_model { Sweep, TestFault, TestModel, TestOperation }

// It's none if the fault has no sweep. A sweep's numbers have to be whole hundredths, so that its
// sizes are exact.
fn sizes_of(model: TestModel, name: Str) -> List<F64>? {
  fault = model.faults.first_where(each => each.name == name) else panic("it has the fault")
  for amount in fault.set.values() + fault.scale.values() + fault.add.values() {
    :sweep(sweep) = amount else continue
    (from, to, step) = (hundredths(sweep.from), hundredths(sweep.to), hundredths(sweep.step))
    var sizes = List<F64>()
    for size in from..=to {
      if (size - from) % step == 0 or size == to { sizes.push(F64.from_decimal(size, -2)) }
    }

    return sizes
  }

  none
}

fn hundredths(number: F64) -> Int { (100.0 * number).round().to_int() else panic("it's small") }

// For each swept fault of a case, the position of its size.
pub type Positions = Map<Text, Int>

// A case's trials, in order.
pub fn trials_of(model: TestModel, case: [Text]) -> List<Positions> {
  var trials: List<Positions> = [Map()]
  for name in case.sorted() {
    sizes = sizes_of(model, name) else continue
    trials = trials.flat_map(trial => List.filled_by(sizes.size, position => {
      var longer = copy trial
      longer[name] = position
      longer
    }))
  }

  trials
}

// A model with no sweep, whose last case is this trial.
pub fn written_in(model: TestModel, case: [Text], trial: Positions) -> TestModel {
  faults = model.faults.filter(fault => case.has(fault.name)).map(fault => {
    sizes = sizes_of(model, fault.name) else return copy fault
    without_sweep(fault, _ => sizes[trial[fault.name]])
  })

  TestModel { ..model, faults, exclusive: [] }
}

// The fault with one size in place of any sweep.
pub fn without_sweep(take fault: TestFault, choose_size: fn(Sweep) -> F64) -> TestFault {
  for operation in TestOperation.all {
    for _, edit amount in fault.amounts(operation) {
      if amount is :sweep(sweep) { amount = :number(choose_size(sweep)) }
    }
  }

  fault
}

// Each gap's trials, as positions in the list. The gaps are in the order of their first trials.
fn gaps_of(trials: [Positions]) -> List<List<Int>> {
  numbers = List.filled_by(trials.size, at => at)
  groups = trials.map(first => numbers.filter(other => {
    first.all((name, position) => trials[other][name] - position is 0 | 1)
  }))

  groups.filter(group => (trials[0].size, group.size) is (1, 2) | (2, 4))
}

// In whole millionths of a degree.
fn margin(trial: Reported, observed: [WidenedRange]) -> F64 {
  celsius = trial.temperatures()
  distances = observed.map(range => celsius[range.part] - range.min_c)
    + observed.map(range => range.max_c - celsius[range.part])
  ((distances.min() else panic("there's a range")) * 1e6).round()
}

fn is_closed(gap: [Reported], observed: [WidenedRange]) -> Bool {
  observed.any(range => {
    celsius = gap.map(trial => trial.temperatures()[range.part])
    celsius.all(each => each < range.min_c) or celsius.all(each => each > range.max_c)
  })
}

// The README's table. It gives the shown trial's number, and whether that's at an open gap.
fn shown_trial(trials: [Reported], gaps: [List<Int>], observed: [WidenedRange]) -> (Int, Bool) {
  if trials.all(trial => trial.verdict != "consistent") {
    if trials.find_where(trial => trial.verdict == "undecided") is some(at) { return (at, false) }
    for gap in gaps {
      if not is_closed(gap.map(at => trials[at]), observed) { return (gap[0], true) }
    }
  }

  var best = 0, greatest = -F64.infinity()
  for at, trial in trials {
    if trial.solution is not none and margin(trial, observed) > greatest {
      best = at
      greatest = margin(trial, observed)
    }
  }

  (best, false)
}

// A case's line, put together from those of models that have its sizes written in.
pub fn expected_line(model: TestModel, case: [Text], given: Text? = none) -> Reported {
  positions = trials_of(model, case)
  trials = positions.map(trial => {
    lines = match given {
      some(name) => reported(written_in(model, case + [name], trial), "--given '{name}'")
      none => reported(written_in(model, case, trial))
    }

    lines.last() else panic("there's a case")
  })

  (shown, is_open) = shown_trial(trials, gaps_of(positions), slow_model.ranges(model))
  var line = copy trials[shown]
  if is_open {
    line.verdict = "undecided"
    line.reason = "a fit may lie between sizes, so try a smaller step"
    line.solution = none
  }

  for fault in case {
    sizes = sizes_of(model, fault) else continue
    var fitting = List<F64>()
    for at, trial in trials {
      if trial.verdict == "consistent" { fitting.push(sizes[positions[at][fault]]) }
    }

    runs = sizes.split_where(size => not fitting.has(size)).filter(run => not run.is_empty())
    fits = runs.map(run => [run[0], run[run.size - 1]])
    line.sizes.push(ReportedSize { fault, at: sizes[positions[shown][fault]], fits })
  }

  line
}
