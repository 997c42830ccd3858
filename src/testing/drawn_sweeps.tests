// Random models with sweeps, and a plain account of their trials, written from the README.
import json
import random
import ./drawn_model { random_model }
import ./slow_model
import ./test_model { TestModel, TestRange }
import ../model_file
import ../study

// Its numbers are whole hundredths, so that its sizes are exact.
pub data DrawnSweep { operation: Text, quantity: Text, from: Int, to: Int, step: Int }

pub fn DrawnSweep.sizes(self) -> List<F64> {
  var sizes = List<F64>()
  for size in @from..=@to {
    if (size - @from) % @step == 0 or size == @to { sizes.push(hundredths(size)) }
  }

  sizes
}

fn hundredths(count: Int) -> F64 { F64.from_decimal(count, -2) }

// The sweeps are by fault, and each takes the place of one amount.
pub data SweptModel { plain: TestModel, sweeps: Map<Text, DrawnSweep> = Map() }

// For each swept fault of a case, the position of its size.
pub type Positions = Map<Text, Int>

pub fn SweptModel.source(self) -> Text {
  // Each sweep is first written as a number that's nowhere else in a model.
  var marked = copy @plain
  marks = Map.of_pairs(List.filled_by(@sweeps.size, at => (@sweeps.keys()[at], 1e99 * F64(at + 1))))
  for name, sweep in @sweeps { write_in(edit marked, name, sweep, marks[name]) }

  var source = marked.source()
  for name, sweep in @sweeps {
    (from, to, step) = (hundredths(sweep.from), hundredths(sweep.to), hundredths(sweep.step))
    amount = json.object().put("from", from).put("to", to).put("step", step).finish()
    source = source.replace(json.encode(marks[name]), amount)
  }

  source
}

fn write_in(edit model: TestModel, name: Str, sweep: DrawnSweep, amount: F64) {
  edit fault = model.faults.first_where(each => each.name == name) else panic("it has the fault")
  match sweep.operation {
    "set" => fault.set[sweep.quantity] = amount
    "scale" => fault.scale[sweep.quantity] = amount
    else => fault.add[sweep.quantity] = amount
  }
}

// A case's trials, in order.
pub fn SweptModel.trials(self, case: [Text]) -> List<Positions> {
  var trials: List<Positions> = [Map()]
  for name in case.sorted() {
    sweep = @sweeps.get(name) else continue
    trials = trials.flat_map(trial => List.filled_by(sweep.sizes().size, position => {
      var longer = copy trial
      longer[name] = position
      longer
    }))
  }

  trials
}

// A model with no sweep, whose last case is this trial.
pub fn SweptModel.written_in(self, case: [Text], trial: Positions) -> TestModel {
  faults = @plain.faults.filter(fault => case.has(fault.name))
  var model = TestModel { ..@plain, faults, exclusive: [] }
  for name, position in trial {
    write_in(edit model, name, @sweeps[name], @sweeps[name].sizes()[position])
  }

  model
}

// Each gap's trials, as positions in the list. The gaps are in the order of their first trials.
pub fn gaps(trials: [Positions]) -> List<List<Int>> {
  numbers = List.filled_by(trials.size, at => at)
  groups = trials.map(first => numbers.filter(other => {
    first.all((name, position) => trials[other][name] - position is 0 | 1)
  }))

  groups.filter(group => (trials[0].size, group.size) is (1, 2) | (2, 4))
}

// A model that has no mistakes, with up to three faults, of which most have a sweep.
pub fn random_swept_model(edit rng: random.Rng) -> SweptModel {
  var model = SweptModel { plain: random_model(edit rng) }
  model.plain.faults.truncate(3)
  names = model.plain.faults.map(fault => fault.name)
  for edit group in model.plain.exclusive { group.retain(name => names.has(name)) }
  model.plain.exclusive.retain(group => group.size >= 2)

  for name in names {
    if rng.chance(0.8) { model.add_sweep(name, random_sweep(edit rng, model.plain)) }
  }

  ranges = List.filled_by(rng.between(1, 2), _ => model.range_among_trials(edit rng))
  if ranges.all(range => range is not none) {
    model.plain.observed = ranges.filter_map(range => range)
  }

  model
}

// It's possible alone, but may cut a link, or leave less than another fault takes away.
fn random_sweep(edit rng: random.Rng, model: TestModel) -> DrawnSweep {
  entry = model.entries[rng.below(model.entries.size)]
  field = entry.numbers.keys()[rng.below(entry.numbers.size)]
  operation = match rng.below(3) {
    0 if not field.ends_with("_c") => "scale"
    1 if field != "absorptivity" => "add"
    else => "set"
  }

  (from, to, step) = (10 * rng.below(3), 10 * rng.between(3, 10), 10 * rng.between(3, 5))
  DrawnSweep { operation, quantity: "{entry.name}.{field}", from, to, step }
}

fn SweptModel.add_sweep(edit self, name: Str, sweep: DrawnSweep) {
  for edit fault in @plain.faults {
    if fault.name == name {
      _ = fault.add.swap_remove(sweep.quantity)  // It might take more than the sweep leaves.
    } else if sweep.operation == "set" and fault.set.has(sweep.quantity) {
      @plain.exclusive.push([name, fault.name])
    }
  }

  write_in(edit @plain, name, sweep, hundredths(sweep.to))
  @sweeps[name] = sweep
}

// A range between two of the last case's trials, so that its sweeps may hit it or step over it.
fn SweptModel.range_among_trials(self, edit rng: random.Rng) -> TestRange? {
  case = try slow_model.cases(@plain).last()
  states = rng.sample(@trials(case), 2).filter_map(trial => {
    findings = study.run(model_file.parse(@written_in(case, trial).source()), 1000)
    if findings[findings.size - 1].solution is :converged(state) { state } else { none }
  })

  parts = @plain.entries.filter(entry => entry.list == "parts")
  part = rng.below(parts.size)
  celsius = states.map(state => state.celsius(part))
  (low, high) = (try celsius.min(), try celsius.max())
  min_c = low + (high - low) * rng.float()
  max_c = min_c + (high - low) * rng.float().powi(2)
  TestRange { part: parts[part].name, min_c: min_c.round_to(6), max_c: max_c.round_to(6) }
}
